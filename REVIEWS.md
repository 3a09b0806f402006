# Reviews

## 2027-01-08, at f6317e4
No bug was found in the library or the Go package. The small caller has a minor one.

### Bug: the caller garbles names that aren't UTF-8, and then takes different names as one
From go/, this names the sample's bedroom 主卧, while its doors name 次卧, which the home doesn't have:

```sh
sed 's/"Name": "West room"/"Name": "主卧"/; s/West room/次卧/' cmd/statement/testdata/attic.json |
  iconv -f UTF-8 -t GBK | go run ./cmd/statement
```

- **Right answer:** a refusal, as there is without `iconv`. NOTES.md says that names are compared exactly, and that a door which names no room is refused. `Measure` itself refuses a name that isn't UTF-8.
- **What it did:** it gave the room those doors, printed `���� (bedroom)` and `Bedrooms: 1`, and exited with 0. No door leads to that room, and the rules ask for access.
- **Also seen:** with West room named 主卧 and East room 次卧 throughout, in GBK, it says `room "����" has the same name as another room`, which is false. With Lounge named Séjour, in Latin-1, it prints `S�jour` with no warning.

### For the owner to decide
Each of these gives a statement that fits, and none breaks a written rule. In 1 to 4, a bedroom needs 7 m² and `CountClosets` is set.

1. **Should a closet have a size limit, or a bedroom a least floor of its own?** A room of 1 m², with a window of 32 by 32 cm, passed rules for size, height, window and access. Its closet was an 18 m² garage, listed as storage, with its own entrance and a door to the hall.
2. **Should a closet need headroom?** With no `MinHeight`, 1.2 m² of storage that's 30 cm high made a 6 m² room a bedroom, under a height rule of 220 over 100%.
3. **Should `CountClosets` need a `MaxWallThickness`?** Without one, storage 48 m away counted. With one, storage that only meets the bedroom at a corner still did.
4. **Whose closet is storage off two bedrooms?** This is still open in NOTES.md. A 6 m² room stops being a bedroom once its wardrobe gets a door to a 12 m² one, and the statement says only "size".
5. **Should a line with no width count as part of a room?** With a `MaxWallThickness` of 40, the storage 48 m away counted again once its outline ran out to the bedroom and straight back. Such a line may also cross the outline's own wall.
6. **Should a slope that's nowhere below its room's ceiling be reported?** Move README.md's attic to (500, 0) but leave its spots, as an agent who measured them from the room's corner would. Then 12 m² is advertised in place of 9.
7. **Should the caller refuse `null` for a rule?** `"MinHeight": null` is read as no minimum, so low floor is advertised.

These gaps can hurt too, but the owner settled them in the ticket at 1f0d504. A copy of a room on another story counts twice. A slope that's outlined over just 1 cm of its room cuts almost nothing. A strip of 0.6 by 12 m, with a vent of 1 cm², is a bedroom by way of a hall that's 40 cm high. As NOTES.md says, stairs may also join any two stories, and twelve treads that are drawn 1 cm apart all count as floor under a `MinOpeningArea` of 1 m².

### What was tried
- 26,000 random homes through the Go package, against a new model in exact fractions, with no difference in any room's areas, bands, closets, shortfalls or length of route, or in any report. They had slanted and self-touching outlines, tiny grids full of ties, points at the 10 km limit, and odd names. 360,000 random outlines were accepted or refused as the model expected.
- Closets with two doors, two bedrooms or an entrance, and the gaps above.
- Listings that were empty, cut short or given twice, with blank names, a field repeated in another spelling, fractions, and the largest and smallest integers. All were refused.
- 240,000 calls from 200 goroutines at a time, half of them refused. The statements were all the same, and memory stayed near 15 MB.
- A cone of 360 slopes (0.3 s), a chain of 3,000 rooms (0.9 s), 100 copies of a room (0.3 s), and a ceiling of 1,800 slopes (12 s, or 19 s with a band and a height rule).
- A bedroom with 9.3 million windows of 1 by 1 km, under a window rule. That's allowed, and overflows. `Measure` returned an error, and the next call worked. No real listing has it, so it isn't counted as a bug.

## 2027-01-08, at a1ba559
This second review looked where the first didn't. It found no wrong area or bedroom, and one minor bug in the Go package. The bug and the questions above are still open.

### Bug: two refusals change the room's name
From go/, with the full-width space of a Japanese keyboard in the name:

```sh
echo '{"Home":{"Rooms":[{"Name":"洋室　1","Use":"study"}]}}' | go run ./cmd/statement
```

- **Right answer:** `room "洋室　1" has the unknown use "study"`. NOTES.md says that the library returns a name as it came, in an error too, and the other refusals do.
- **What it did:** it said `room "洋室\u30001" has the unknown use "study"`. That's the `Subject` that `Measure` returns, so a service that shows it, or finds the room by it, gets a name that the home doesn't have.
- **Also seen:** the same for a slope that doesn't have three spots. Both also change a name with a quotation mark (`Kid's "den"`), a backslash, a no-break space or a Persian half-space.

### For the owner to decide
None of these breaks a written rule. All but 3 give a statement that fits.

1. **Should a slope be refused if its spots are nearly in a line?** An agent may take three heights while walking up the slope. In README.md's attic, which has 9 m², 50 at (0, 0), 150 at (100, 0) and 250 at (200, 0) are refused. With 151 at (100, 1) as the middle spot, which is within 1 cm of the real roof, it has 11.5 m² and passes a bedroom minimum of 10. With 149 there, it has 4.5 m².
2. **Should pieces that are under 1 cm apart be one hole?** On a plan that's turned, corners have to be rounded, so pieces that meet may no longer touch. A flight at (100, 100), 250 by 90, and its turn at (200, 190), 90 by 100, came apart at 21 of the 89 whole angles. Under a `MinOpeningArea` of 1 m², the turn's 0.9 m² is then advertised. At 2°, the gap is under 2 mm at its narrowest.
3. **Should a sliver from such rounding stop a home from fitting?** Two rooms that were drawn to a shared line overlapped at 60 of those angles, by as little as 1 cm². A door in a wall of exactly `MaxWallThickness` was reported at 27.
4. **Should a route need floor?** A bedroom had access only by way of a hall that's wholly an opening, with a `Usable` of 0. A room that an opening divides into two parts of 4 m² also met a minimum of 7.
5. **Should the caller refuse a listing with no `Rules`?** Without them, the sample has 52.55 m² and 2 bedrooms, in place of 38.55 and 1. Nothing in the statement says that no rules were applied.

These gaps are named in README.md or NOTES.md, and can hurt too. A covered balcony that's 120 cm high is advertised under a `MinHeight` of 150, if its height is left out. Stairs whose `Story` is left out were cut from the garage below, so a room of 6.75 m² became a bedroom of 9. A window of 55 by 78 cm that's given in millimeters passes a window rule, though it's larger than its room.

### What was tried
- 1,500 homes built from a known answer. Each was a room divided into up to 98 triangles, which were other rooms, pieces of holes, or ceilings at the edges of a band. Every area was right. Each was then given slanted roofs, and sheared, mirrored, moved by up to 6 km and redrawn, with no change in its statement.
- The release build inside a busy service, with profiling, signals, garbage collection, child processes and recovered panics during calls. It was also built with `-race`, `-asan`, `cgocheck2` and `checkptr`, as a static and a position-independent program, and run with stacks of 128 KB. No answer, input or earlier result changed, and 40,000 short-lived threads leaked nothing.
- Running out of memory during a call. `Measure` returned an error, and the next call worked.
- The caller, with `null` in lists, fields repeated by escapes, a byte order mark, deep nesting, its own output and a full disk. Each gave an error. Escapes of half a character, such as `\ud83c` and `\ud83d`, are taken as one name, as in the first review's bug.
- A barrel vault of 300 slopes, a spiral stair of 200 pieces, 100 stories of 8 rooms, and a slanted corridor with doors to 100 rooms. Each took under 0.5 s.
- Some inputs that no real home has cost more than README.md's figures suggest, which matters when a service chooses its limits. That corridor with 500 rooms and 2,500 corners took 40 s. One room with 600 openings of 32 corners took 20 s. A scanned ceiling of 1,800 triangles took 17 s, or 29 s with a band and a height rule. Forty calls in turn on a chain of 3,000 rooms under an access rule left the process holding 1.9 GB, or a steady 0.3 GB with `MALLOC_ARENA_MAX=1`.
