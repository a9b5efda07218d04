# Notes
## Open questions about the spec
- **Does withholding a name also withdraw that person's artworks?** Here it does, since works are signed and captioned: a name covers every item whose catalog row mentions it, and every file whose path does.
- **If several people may lift a request, do they all have to agree?** Here any one of them may. Where two families each have to agree, record a request for each.
- **Is the picture that a restricted crop was cut from restricted too?** Here it is, since it contains the crop. So are its other crops, since the catalog doesn't say whether they overlap.
- **Does "public placeholders or reports" include the reports for staff?** Here it does. A withheld name is masked in all that the command prints, whichever audiences its request affects.

## Rules that must always hold
1. A file comes back only when every request that covers it has been lifted, whatever has happened to the catalog since.
2. Only a person whom the request names can lift it. A review date lifts nothing.
3. Anything that contains a restricted image is withdrawn with it: crops, posters, and copies under any name.
4. A withheld name never appears in a placeholder, or in anything that the command prints.
5. No artwork is ever lost or overwritten, even if the power fails during a move.
6. Nothing moves unless it was in a preview.
