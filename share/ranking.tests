const three: List<Text> = ["a", "b", "c"]

expect in_order(three, ["gone", "c"]) == ["c", "a", "b"]
expect in_order(three, []) == three

expect moved(three, "c", "a")?.join("") == "cab"
expect moved(three, "a", "c")?.join("") == "bac"
expect moved(three, "a", none)?.join("") == "bca"
expect moved(three, "gone", "a") is none and moved(three, "a", "gone") is none
expect moved(three, "a", "b") == three and moved(three, "c", none) == three
expect moved(three, "b", "b") is none
