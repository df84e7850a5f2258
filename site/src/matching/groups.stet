// Gathers rows into groups that each look like one site.
import ./likeness { Clue, Strength, clue_between, is_distinctive }
import ./profile { Profile }

// A clue that brought two rows, given by their ids, into the same group.
pub data Link { first: Text, second: Text, clue: Clue }

pub data Group { members: List<Profile>, links: List<Link> = [] }

type Lists = plan | survey | both

fn Group.lists(self) -> Lists {
  from_plan = @members.count(member => member.row.is_plan())
  if from_plan == 0 { :survey } else if from_plan == @members.size { :plan } else { :both }
}

// Doubtful clues would chain half the county together, so they only help a group that still lacks
// a partner in the other list.
table may_join(strength: Strength, one: Lists, other: Lists) -> Bool {
  :strong | _       | _       => true
  :fair   | :both   | :both   => false
  :fair   | _       | _       => true
  :weak   | :plan   | :survey => true
  :weak   | :survey | :plan   => true
  :weak   | _       | _       => false
}

// Each row is in exactly one of the groups.
pub fn gather(profiles: [Profile]) -> List<Group> {
  var groups = profiles.map(profile => Group { members: [profile] })
  var homes = List.filled_by(profiles.size, position => position)
  for (clue, first, second) in find_clues(profiles)
      .sorted_by(((clue, first, second)) => (Int(clue), first, second)) {
    (kept, joining) = (homes[first], homes[second])
    if kept == joining
        or not may_join(clue.strength, groups[kept].lists(), groups[joining].lists()) {
      continue
    }

    Group { members, links } = replace(edit groups[joining], Group { members: [] })
    edit group = groups[kept]
    group.members.append(members)
    group.links.append(links)
    group.links.push(Link { first: profiles[first].row.id, second: profiles[second].row.id, clue })
    for edit home in homes {
      if home == joining { home = kept }
    }
  }

  groups.filter(group => not group.members.is_empty())
}

// Comparing every pair would be slow for a large county, so only rows that share a key are
// compared.
fn find_clues(profiles: [Profile]) -> List<(Clue, Int, Int)> {
  var with_key = Map<Text, List<Int>>(), clues = List<(Clue, Int, Int)>()
  for later, profile in profiles {
    var candidates = Set<Int>()
    for key in search_keys(profile) {
      edit sharers = with_key.get_or_insert(key, [])
      for earlier in sharers { candidates.add(earlier) }
      sharers.push(later)
    }

    for earlier in candidates {
      if clue_between(profiles[earlier], profile) is some(clue) {
        clues.push((clue, earlier, later))
      }
    }
  }

  clues
}

fn search_keys(profile: Profile) -> Set<Text> {
  var keys = Set<Text>()
  for name in [profile.name, profile.old_name] {
    if not name.is_empty() { keys.add(name.join(" ")) }
    for word in name {
      if is_distinctive(word) { keys.add(word.first_bytes(4)) }
    }
  }

  if profile.address is some(address) { keys.add("at {address.number}") }
  keys
}
