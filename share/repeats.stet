// Listing each text once.

// Keeps the first of each, in order. Only an exact spelling counts as a repeat.
pub fn without_repeats(texts: [Text]) -> List<Text> { Set.of(texts).into_list() }

expect without_repeats(["ولاية", "دولة", "ولاية", "دَوْلة"]) == ["ولاية", "دولة", "دَوْلة"]
