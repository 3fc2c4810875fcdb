// Decides what happens when two tagged things meet, and checks groups for pairs that must be kept
// apart.

pub module

import ./definition

pub type Tag = definition.Tag
pub type NameKind = definition.NameKind
pub type Problem = definition.Problem
