// Tells apart the dogs in a session that share a name.
import unicode
import ./access { Team }

// What each dog is called where its handler isn't shown, by its id. A dog that shares its name with
// another of these is "Bella (Ann)".
pub fn labels(teams: [Team]) -> Map<Text, Text> {
  var counts = Map<Text, Int>()
  for team in teams { counts.get_or_insert(unicode.name_key(team.dog), 0) += 1 }
  Map.of(teams, team => {
    is_shared = counts[unicode.name_key(team.dog)] > 1
    (team.dog_id, if is_shared { "{team.dog} ({team.handler})" } else { team.dog })
  })
}
