import json
import ./helpers { spring_with_south }
import ./script { Script, Setup }

test "a saved election that breaks one of Set up's rules can't be read" {
  saved = json.encode(Script { setup: Setup { scenario: :own, own: spring_with_south(5) } })
  expect json.try_decode<Script>(saved) is not none
  (sound, broken) = each(
    (`"seats":2`, `"seats":4`),
    (`[100,50,50,0]`, `[101,49,50,0]`),
    (`[100,50,50,0]`, `[100,51,50,0]`),
    (`[100,50,50,0]`, `[100,50,50]`),
    (`"D"`, `" a "`),
    (`"letter":"S"`, `"letter":"N"`),
    (`"letter":"S"`, `"letter":"s"`),
    (`"district":1,"kind"`, `"district":2,"kind"`),
    (`{"district":1}`, `{"district":2}`),
    (`"kind":"local"`, `"kind":{"absentee":0}`),
    (`"arrives":60`, `"arrives":0`),
  )
  expect saved.contains(sound) and json.try_decode<Script>(saved.replace(sound, broken)) is none
}
