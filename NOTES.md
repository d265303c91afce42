# Notes

## Open questions
- **Which pieces are linked?** The spec doesn't say. Every piece about one customer counts as linked to every other, since a reader may connect them whether or not we do.
- **Are results among the details that have to match enough companies?** The table has no results to compare them with, so they're rounded but not counted. Only industry, region and size are.
- **What about the words around the slots?** The spec's promise is about structured details. Prose can still give a customer away, and judging that is left to its representative and the editor.
- **Who agrees the number?** A marketer enters it along with the customer. From then on only that customer's representatives can change it, and they see it beside each preview.
- **What if a new table leaves published details matching too few companies?** The promise is made "at release", so those pieces stay up. Nothing more about that customer is released while it lasts.
- **Should the choice of description itself be hidden?** Someone who has the table and knows that the service picks the narrowest safe description may rule out companies that would have been described differently. The spec only asks that enough companies match, so this isn't defended against.

## Rules that must always hold
1. When a piece about us is released, everything released about us, read together, fits at least the agreed number of companies in the table.
2. Withdrawing a piece never makes the service forget what it said.
3. Every description and every rounded result in a piece is true of the original.
4. Nothing is published about us unless our own representative approved those very words, and only an editor publishes them.
5. Readers see only published pieces, and never our name, our exact figures or a draft. Another customer's representative sees no more of us than they do.
6. Nobody but our own representative changes the number that we agreed.
