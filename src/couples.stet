// Says that a couple's record is never what holds two people's records in one group,
// unless confirmed pairs alone connect them.

import ./confirming
import ./grounds
import ./groups { Group }
import ./input { Options, Pair, Record }
import ./phones { CallingCode }
import ./profile { Profile }
import ./reading
import ./search { Candidate }

// Leave the couples' records out, and say that the rest of those on one `side` are one partner's.
// If a group has one of them and someone else's, then it has two such that have enough in common to
// be merged by themselves, have the very same full name, or are connected by confirmed pairs alone.
pub spec fn never_join_partners(
  found: [Group],
  records: [Record],
  profiles: [Profile],
  home: CallingCode?,
  confirmed: [Pair],
) -> Bool {
  opaque

  require profiles.size == records.size

  every side: List<Bool> {
    every a in 0..records.size {
      every b in 0..records.size {
        if are_opposite(a, b, side, profiles)
            and groups.are_together(found, records[a].id, records[b].id) {
          any x in 0..records.size {
            any y in 0..records.size {
              are_opposite(x, y, side, profiles)
                and groups.are_together(found, records[a].id, records[x].id)
                and groups.are_together(found, records[a].id, records[y].id)
                and (grounds.are_enough(records[x], records[y], home)
                  or are_namesakes(profiles[x], profiles[y])
                  or confirming.connect(confirmed, records[x].id, records[y].id))
            }
          }
        }
      }
    }
  }
}

// Two records are on different sides, and neither is a couple's.
spec fn are_opposite(a: Int, b: Int, side: [Bool], profiles: [Profile]) -> Bool {
  0 <= a < profiles.size
    and 0 <= b < profiles.size
    and side.get(a) != side.get(b)
    and not profiles[a].is_couple()
    and not profiles[b].is_couple()
}

spec fn are_namesakes(a: Profile, b: Profile) -> Bool {
  a.name is some(name) and name.is_full() and b.name == name
}

// The same of the groups as they form, where a link is what shows that two records have enough.
pub spec fn people_hold_together(
  links: [Candidate],
  labels: [Size],
  circles: [Size],
  profiles: [Profile],
) -> Bool {
  opaque
  every side: List<Bool> {
    every a in 0..profiles.size {
      every b in 0..profiles.size {
        if are_cut(a, b, side, labels, profiles) {
          has_cut_tie(labels[a], side, links, labels, circles, profiles)
        }
      }
    }
  }
}

spec fn has_cut_tie(
  label: Size,
  side: [Bool],
  links: [Candidate],
  labels: [Size],
  circles: [Size],
  profiles: [Profile],
) -> Bool {
  any a in 0..profiles.size {
    any b in 0..profiles.size {
      are_cut(a, b, side, labels, profiles)
        and labels[a] == label
        and are_tied(a, b, links, circles, profiles)
    }
  }
}

// Two people's records are in one group, but on different sides.
spec fn are_cut(a: Int, b: Int, side: [Bool], labels: [Size], profiles: [Profile]) -> Bool {
  labels.size == profiles.size and are_opposite(a, b, side, profiles) and labels[a] == labels[b]
}

spec fn are_tied(a: Int, b: Int, links: [Candidate], circles: [Size], profiles: [Profile]) -> Bool {
  require 0 <= a < profiles.size and 0 <= b < profiles.size

  (any link in links { link.left == a and link.right == b })
    or are_namesakes(profiles[a], profiles[b])
    or circles.get(a) == circles.get(b)
}

// One of two groups has only couples' records, or else two people's records tie them together.
pub spec fn can_bridge(
  first: Size,
  second: Size,
  links: [Candidate],
  labels: [Size],
  circles: [Size],
  profiles: [Profile],
) -> Bool {
  require labels.size == profiles.size

  (every a, profile in profiles { labels[a] != first or profile.is_couple() })
    or (every b, profile in profiles { labels[b] != second or profile.is_couple() })
    or any a, one in profiles {
      any b, other in profiles {
        labels[a] == first
          and labels[b] == second
          and not one.is_couple()
          and not other.is_couple()
          and are_tied(a, b, links, circles, profiles)
      }
    }
}

pub proof fn a_bridge_keeps_people_together(
  first: Size,
  second: Size,
  label: Size,
  links: [Candidate],
  more: [Candidate],
  before: [Size],
  after: [Size],
  circles: [Size],
  profiles: [Profile],
) {
  require before.size == profiles.size and after.size == profiles.size
  require label == first or label == second
  require every at, was in before {
    after[at] == if was == first or was == second { label } else { was }
  }

  require every link in links { more.has(link) }
  require people_hold_together(links, before, circles, profiles)
  require can_bridge(first, second, more, before, circles, profiles)
  claim people_hold_together(more, after, circles, profiles)

  prove every side: List<Bool> {
    every a in 0..profiles.size {
      every b in 0..profiles.size {
        if are_cut(a, b, side, before, profiles) {
          has_cut_tie(after[a], side, more, after, circles, profiles)
        }
      }
    }
  }
}

pub proof fn partners_stay_apart(
  found: [Group],
  records: [Record],
  profiles: [Profile],
  options: Options,
  links: [Candidate],
  labels: [Size],
  circles: [Size],
) {
  require reading.are_read_from(profiles, records, options)
    and groups.follow(found, records, labels)
  require confirming.are_circles_of(circles, records, options.confirmed)
  require every link in links {
    link.is_true_of(profiles)
      and (link.comparison.verdict() == :merge or circles[link.left] == circles[link.right])
  }

  require people_hold_together(links, labels, circles, profiles)
  claim never_join_partners(found, records, profiles, options.calling_code, options.confirmed)

  prove every link in links {
    if link.comparison.verdict() == :merge {
      grounds.are_enough(records[link.left], records[link.right], options.calling_code)
    }
  } by {
    grounds.a_merge_has_enough(
      records[link.left],
      records[link.right],
      options,
      profiles[link.left],
      profiles[link.right],
      link.comparison,
    )
  }
}
