// Which of a list of profiles have each tag.
import bitset { BitSet }
import ./profiles { Profile }
import ./subsets { Subset }

// A tag that none of the profiles has is left out.
pub type Holders { pub readonly by_tag: Map<Size, Subset> }

pub fn Holders.of(profiles: [Profile]) -> Holders {
  claim never panics
  claim result.are_of(profiles)

  var by_tag = Map<Size, Subset>()
  for at, profile in profiles {
    invariant every tag: Size {
      every other: Size {
        is_filed(by_tag, tag, other) == (other < at and profiles[other].tags.has(tag))
      }
    }

    spec before = by_tag
    for done, tag in profile.tags {
      invariant every each: Size {
        every other: Size {
          is_filed(by_tag, each, other)
            == (is_filed(before, each, other) or (other == at and profile.tags[..done].has(each)))
        }
      }

      by_tag.get_or_insert(tag, :sparse([])).add(at, profiles.size)
    }
  }

  Holders { by_tag }
}

pub fn Holders.count(self, tag: Size) -> Size { @by_tag.get(tag)?.count() else 0 }

// Adds the positions of the profiles that have any of these tags.
pub fn Holders.add_to(self, edit found: BitSet, tags: [Size]) {
  claim never panics
  claim every at: Size {
    found.has(at) == ((old found).has(at) or any tag in tags { @have(tag, at) })
  }

  for tag in tags {
    if @by_tag.get(tag) is some(positions) { positions.add_to(edit found) }
  }
}

// The claims above are written in these terms, which are never compiled.

pub spec fn Holders.have(self, tag: Size, at: Size) -> Bool { is_filed(@by_tag, tag, at) }

pub spec fn Holders.include(self, tags: [Size]) -> Bool {
  every tag in tags { @by_tag.has(tag) }
}

spec fn is_filed(by_tag: Map<Size, Subset>, tag: Size, at: Size) -> Bool {
  by_tag.get(tag) is some(positions) and positions.has(at)
}

pub spec fn Holders.are_of(self, profiles: [Profile]) -> Bool {
  every tag: Size {
    every at: Size {
      @have(tag, at) == (at < profiles.size and profiles[at].tags.has(tag))
    }
  }
}
