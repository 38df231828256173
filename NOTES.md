# Notes

## Open questions about the spec
- **What is "a list of changes"?** It could list where a plane differs from its usual value, or from
  the element before. This program does the second, which also suits readings that drift. A lone
  spike costs two entries.
- **Which widths are "several"?** 1, 2, 3, 4, 6, 8, 12, 16 and 24 bytes, which covers the usual
  integers and floats, alone, in pairs and in threes.
- **May an output replace a file that exists?** It does, as with `cp`, unless that file is the input.

## Rules that must always hold
1. I get back exactly the bytes that I shrank, including trailing bytes and odd float patterns.
2. Each block is kept in the smallest arrangement that was tried.
3. A block that can't be shrunk is stored unchanged, and costs me only a small fixed header.
4. A damaged or incomplete file is refused. It isn't restored to other data, and it doesn't crash
   the program.
5. A run that fails leaves my files as they were.
6. The chart accounts for every byte of the shrunk file.
