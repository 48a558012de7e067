test "no arguments make the parser panic" (verb: u8, arguments: List<Text>, tail: List<u8>) {
  usages = step_usages + other_usages
  name = usages[Int(verb) % usages.size].cut(' ').0
  _ = parse("{name} {arguments.join(" ")}") catch _ {}
  _ = parse(concat(["{name} fan ", tail])) catch _ {}
}
