# Saga Manuscript Collator

`collate` aligns scribes' copies of a saga with a base text, and lists the places where they differ.
