// Anyone can change their own name to one that looks like another's, but not their address.
test "a person is always offered with their address" (name: Text, other: Person) {
  person = Person { ..other, name, email: "jo@example.com" }
  expect option_for(person).label == "{name} (jo@example.com)"
}
