pub fn check(holds: Bool, what: Str) {
  Console.print(what)
  if not holds { panic("that last check failed") }
}
