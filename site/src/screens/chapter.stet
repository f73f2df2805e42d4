// The almanac's chapters, in the order of their tabs.
pub table Chapter | title: Str {
  years           | "The years"
  pair            | "Read for two"
  party           | "The party"
  race            | "The race"
}
