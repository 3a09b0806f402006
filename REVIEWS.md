# Reviews

## 2027-01-08, at f6317e4
No bug was found in the library or the Go package. The small caller has a minor one.

### Bug: the caller garbles names that aren't UTF-8, and then takes different names as one
From go/, this names the sample's bedroom 主卧, while its doors name 次卧, which the home doesn't have:

```sh
sed 's/"Name": "West room"/"Name": "主卧"/; s/West room/次卧/' cmd/statement/testdata/attic.json |
  iconv -f UTF-8 -t GBK | go run ./cmd/statement
```

- **Right answer:** a refusal, as there is without `iconv`. NOTES.md says that names are compared exactly, and that a door which names no room is refused. `Measure` itself refuses a name that isn't UTF-8.
- **What it did:** it gave the room those doors, printed `���� (bedroom)` and `Bedrooms: 1`, and exited with 0. No door leads to that room, and the rules ask for access.
- **Also seen:** with West room named 主卧 and East room 次卧 throughout, in GBK, it says `room "����" has the same name as another room`, which is false. With Lounge named Séjour, in Latin-1, it prints `S�jour` with no warning.

### For the owner to decide
Each of these gives a statement that fits, and none breaks a written rule. In 1 to 4, a bedroom needs 7 m² and `CountClosets` is set.

1. **Should a closet have a size limit, or a bedroom a least floor of its own?** A room of 1 m², with a window of 32 by 32 cm, passed rules for size, height, window and access. Its closet was an 18 m² garage, listed as storage, with its own entrance and a door to the hall.
2. **Should a closet need headroom?** With no `MinHeight`, 1.2 m² of storage that's 30 cm high made a 6 m² room a bedroom, under a height rule of 220 over 100%.
3. **Should `CountClosets` need a `MaxWallThickness`?** Without one, storage 48 m away counted. With one, storage that only meets the bedroom at a corner still did.
4. **Whose closet is storage off two bedrooms?** This is still open in NOTES.md. A 6 m² room stops being a bedroom once its wardrobe gets a door to a 12 m² one, and the statement says only "size".
5. **Should a line with no width count as part of a room?** With a `MaxWallThickness` of 40, the storage 48 m away counted again once its outline ran out to the bedroom and straight back. Such a line may also cross the outline's own wall.
6. **Should a slope that's nowhere below its room's ceiling be reported?** Move README.md's attic to (500, 0) but leave its spots, as an agent who measured them from the room's corner would. Then 12 m² is advertised in place of 9.
7. **Should the caller refuse `null` for a rule?** `"MinHeight": null` is read as no minimum, so low floor is advertised.

These gaps can hurt too, but the owner settled them in the ticket at 1f0d504. A copy of a room on another story counts twice. A slope that's outlined over just 1 cm of its room cuts almost nothing. A strip of 0.6 by 12 m, with a vent of 1 cm², is a bedroom by way of a hall that's 40 cm high. As NOTES.md says, stairs may also join any two stories, and twelve treads that are drawn 1 cm apart all count as floor under a `MinOpeningArea` of 1 m².

### What was tried
- 26,000 random homes through the Go package, against a new model in exact fractions, with no difference in any room's areas, bands, closets, shortfalls or length of route, or in any report. They had slanted and self-touching outlines, tiny grids full of ties, points at the 10 km limit, and odd names. 360,000 random outlines were accepted or refused as the model expected.
- Closets with two doors, two bedrooms or an entrance, and the gaps above.
- Listings that were empty, cut short or given twice, with blank names, a field repeated in another spelling, fractions, and the largest and smallest integers. All were refused.
- 240,000 calls from 200 goroutines at a time, half of them refused. The statements were all the same, and memory stayed near 15 MB.
- A cone of 360 slopes (0.3 s), a chain of 3,000 rooms (0.9 s), 100 copies of a room (0.3 s), and a ceiling of 1,800 slopes (12 s, or 19 s with a band and a height rule).
- A bedroom with 9.3 million windows of 1 by 1 km, under a window rule. That's allowed, and overflows. `Measure` returned an error, and the next call worked. No real listing has it, so it isn't counted as a bug.
