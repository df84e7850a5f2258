// Gathers rows into groups that each look like one site.
import ./likeness { Clue, Strength, clue_between, is_distinctive }
import ./profile { Profile }

// A clue between two rows, which are given by their ids.
pub data Link { first: Text, second: Text, clue: Clue }

// `links` brought the members together. `lookalike` is the best clue to a row that's outside.
pub data Group { members: List<Profile>, links: List<Link> = [], lookalike: Link? = none }

type Lists = plan | survey | both

fn Group.lists(self) -> Lists {
  from_plan = @members.count(member => member.row.is_plan())
  if from_plan == 0 { :survey } else if from_plan == @members.size { :plan } else { :both }
}

// Doubtful clues would chain half the county together, so they only help a group that still lacks
// a partner in the other list.
table may_join(strength: Strength, one: Lists, other: Lists) -> Bool {
  :strong | _       | _       => true
  :fair   | :both   | :both   => false
  :fair   | _       | _       => true
  :weak   | :plan   | :survey => true
  :weak   | :survey | :plan   => true
  :weak   | _       | _       => false
}

// Each of `profiles` is in exactly one of the groups, and none of `decided` is.
pub fn gather(profiles: [Profile], decided: [Profile] = []) -> List<Group> {
  all = profiles + decided
  clues =
    find_clues(all, profiles.size).sorted_by(((clue, first, second)) => (Int(clue), first, second))
  var groups = profiles.map(profile => Group { members: [profile] })
  var homes = List.filled_by(profiles.size, position => position)
  for (clue, first, second) in clues {
    if second >= profiles.size { continue }
    (kept, joining) = (homes[first], homes[second])
    if kept == joining
        or not may_join(clue.strength, groups[kept].lists(), groups[joining].lists()) {
      continue
    }

    Group { members, links, lookalike: _ } = replace(edit groups[joining], Group { members: [] })
    edit group = groups[kept]
    group.members.append(members)
    group.links.append(links)
    group.links.push(Link { first: profiles[first].row.id, second: profiles[second].row.id, clue })
    for edit home in homes {
      if home == joining { home = kept }
    }
  }

  for (clue, first, second) in clues {
    if clue.strength == :weak or homes.get(first) == homes.get(second) { continue }
    for (own, other) in [(first, second), (second, first)] {
      if homes.get(own) is some(home) and groups[home].lookalike is none {
        groups[home].lookalike = Link { first: all[own].row.id, second: all[other].row.id, clue }
      }
    }
  }

  groups.filter(group => not group.members.is_empty())
}

// Comparing every pair would be slow for a large county, so only rows that share a key are
// compared. The undecided rows come first, and the rest aren't compared with each other.
fn find_clues(profiles: [Profile], undecided: Int) -> List<(Clue, Int, Int)> {
  var with_key = Map<Text, List<Int>>(), clues = List<(Clue, Int, Int)>()
  for later, profile in profiles {
    var candidates = Set<Int>()
    for key in search_keys(profile) {
      edit sharers = with_key.get_or_insert(key, [])
      for earlier in sharers { candidates.add(earlier) }
      if later < undecided { sharers.push(later) }
    }

    for earlier in candidates {
      if clue_between(profiles[earlier], profile) is some(clue) {
        clues.push((clue, earlier, later))
      }
    }
  }

  clues
}

fn search_keys(profile: Profile) -> Set<Text> {
  var keys = Set<Text>()
  for name in [profile.name, profile.old_name] {
    if not name.is_empty() { keys.add(name.join(" ")) }
    for word in name {
      if is_distinctive(word) { keys.add(word.first_bytes(4)) }
    }
  }

  if profile.address is some(address) { keys.add("at {address.number}") }
  keys
}
