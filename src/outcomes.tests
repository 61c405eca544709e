expect Outcome.of(Counts(), none) == some(:counts(Counts()))
expect Outcome.of(none, "dead bulb") == some(:failure("dead bulb"))
expect Outcome.of(none, none) is none
expect Outcome.of(Counts(), "dead bulb") is none
