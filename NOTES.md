# Notes

## Open questions about the spec
- **Is a license acceptable if the policy doesn't mention it?** It's taken not to be, since nobody has
  approved it. So a typing mistake in the policy blocks a product, and never lets a license through.
- **Which choice is best when choices have several licenses, as in `(A AND B) OR C`?** The one that
  does without the least preferred license, then without the next least preferred, and so on. So two
  well-liked licenses beat one that's liked less than either.
- **Do "a b" and "ab" differ only in spacing?** They're taken to differ in their words, and both are
  printed. Printing a text twice is harmless, and leaving one out isn't.
- **What if the best choice has no license text?** The product is blocked. The program doesn't move on
  to a less preferred license, because a gap in the data shouldn't change a legal choice.

## Rules that must always hold
1. Every component that ships in a product is credited in its file exactly once, with all its
   copyright lines.
2. Nothing else is credited. A tool that's only used for building isn't, and can't block a product.
3. A license that the policy forbids is never chosen.
4. The chosen licenses are a choice that the component really offers, and the policy prefers no other.
5. A product that ships a component with no acceptable choice gets no file, and doesn't keep one from
   an earlier run. The case is on the list of unresolved cases.
6. Two license texts are printed as one only when they differ in nothing but spacing.
