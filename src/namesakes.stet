// Tells apart the dogs in a session that share a name.
import unicode
import ./lineup { Team }

// What each dog is called where its handler isn't shown, by its id. A dog that shares its name with
// another of these is "Bella (Ann)".
pub fn labels(teams: [Team]) -> Map<Text, Text> {
  claim every team in teams { result.has(team.dog_id) }

  var seen = Set<Text>(), shared = Set<Text>()
  for team in teams {
    key = unicode.name_key(team.dog)
    if not seen.add(key) { shared.add(key) }
  }

  Map.of(teams, team => {
    is_shared = shared.has(unicode.name_key(team.dog))
    (team.dog_id, if is_shared { "{team.dog} ({team.handler})" } else { team.dog })
  })
}
