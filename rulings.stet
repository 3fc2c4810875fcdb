// A rule, and the ruling that a pair gets. Tags and outcomes go by number here.
import ./definition { Direction }
import ./profiles { Profile }
import ./rule_meaning { have_tags, lifts }

pub data TagPair { first: Size, second: Size }

pub fn TagPair.swapped(self) -> TagPair { TagPair { first: @second, second: @first } }

// Whether a has the first tag and b the second.
pub fn TagPair.fits(self, a: Profile, b: Profile) -> Bool {
  claim result == have_tags(self, a.tags, b.tags)

  a.may_have(@first) and b.has(@second) and a.has(@first)  // This usually needs no search.
}

pub data Rule { tags: TagPair, direction: Direction, severity: Size, exceptions: List<TagPair> }

// Whether the rule has only one way round, since nothing tells its two sides apart.
pub fn Rule.is_unordered(self) -> Bool { @direction == :symmetric and @tags.first == @tags.second }

// Whether the actor would act on the target if this rule had no exceptions.
pub fn Rule.fits(self, actor: Profile, target: Profile) -> Bool {
  claim result
    == (have_tags(@tags, actor.tags, target.tags)
      or (@direction == :symmetric and have_tags(@tags, target.tags, actor.tags)))

  @tags.fits(actor, target) or (@direction == :symmetric and @tags.swapped().fits(actor, target))
}

// Whether the exception lifts the way round in which a has this rule's first tag.
pub fn Rule.is_lifted_by(self, exception: TagPair, a: Profile, b: Profile) -> Bool {
  claim result == lifts(exception, self, a.tags, b.tags)

  exception.fits(a, b) or (@is_unordered() and exception.fits(b, a))
}

// Which of the two items acts on the other, in the order that the caller gave them.
pub type Actor = first | second | both

pub fn Actor.swapped(self) -> Actor {
  match self {
    :first => :second
    :second => :first
    :both => :both
  }
}

pub data Ruling { severity: Size, actor: Actor }

// A limit is the lowest severity that counts, so at this one every rule does.
pub const any_severity = 0

// Looking up a pair of tags takes about as long as trying this many rules or exceptions in turn.
pub const lookup_cost = 4
