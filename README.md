# Now I Know Your Number

Sets and checks puzzles about what people know. SPEC.md describes it.
