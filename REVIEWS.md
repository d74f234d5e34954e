# Reviews

## 2027-01-09, of commit 3f4d041
I called the built package from a program of my own, and compared about 12,000 random searches with
a separate slow model. Most had 2 to 22 items, with ties, unknown values, prices, ordered traits,
costs of 0 and a billion, originals, set-aside items and small limits. The model checked scores,
trees, groupings, core trees, places, suggestions, histories and alternatives, and tried every tree
of up to 7 items. **It found no wrong answer.** I also tried odd names, searches of up to 1,200
items, 20,000 traits, 3,000 values and 100 set-aside items, and changing one argument to compare
times.

### Bug: a different cost for each trait takes minutes, where one cost takes a second
**Input.** Take the 500 items and 1,000 sites of bench/main.stet, with a `mutation` of 0.02, no
prices and the default options. Weight the sites, as a user does who trusts some more than others,
by setting each one's `cost`.

| Site n's `cost` | Time, in two runs | Score |
|-|-:|-:|
| 2 | 0.8 to 1 s | 30,016 |
| `1 + n % 10` | 2 to 3 s | 82,289 |
| `1 + n % 100` | 18 to 24 s | 752,829 |
| `1000 + n` | **314 to 370 s** | 22,445,721 |
| `1000 + n`, with a fifth value "N" that no item has, and a price of `1001 + n` between A and N | 35 to 40 s | 22,445,721 |

**The right answer** is this result in seconds, and no slower than with prices. The last row is the
same problem with something useless added, and it's about nine times as fast. README.md gives 0.6 s
for this size, or 19 s with prices, and doesn't warn that weights are slow.

**What it did.** It took five or six minutes, and the run peaked at 390 MB. Each row gave one tree
with 497 groupings.

### For the owner to decide
README.md or NOTES.md names each of these gaps, but they could hurt a user.

1. **A named original is silently passed over, so a change still runs backwards.** Take the ticket's
   month, whose original is May, and its verse. A and B have April and kept, and C and D have May
   and lost. The top has April, and the history marks April → May on the ancestor of C and D, the
   copies with the right reading. That's what the ticket set out to stop, and it takes only one
   neighbor sharing the oldest copy's slip. Nothing in the history or its drawing says so.
   It happens even where the right direction costs no more. With the ordered values small, medium
   and large, and large as the original, A small and B medium give small → medium on B. This is the
   open question in NOTES.md.
2. **Past the tie limit, a reported grouping can be false, even for ten items.** Each digit is a
   trait with the values 0 and 1: A 01110000100, B ?0??0??0101, C 11110?00110, D 1?000000111,
   E 01110001011, F 01110000111, G 11000000110, H 111?0000111, I 11110110101 and J 01010010111.
   The defaults report D+G, with `lowest_score`. A `tie_limit` of 5,000 finds all 1,432 best trees
   in 13 ms, and they share no grouping. On random inputs of 9 to 22 items, a higher limit and
   `exact_up_to` broke a grouping of 16 in 657 `lowest_score` results, and 29 in 514 `best_found`
   ones.
3. **One long ordered trait makes a search of 20 items take minutes.** Take 20 of the bench's items,
   with 50 sites and a `mutation` of 0.1. Add a `Trait.ordered` with the values 0 to 99, in which
   item n has `n * 37 % 100`. The search takes 140 s, and ends with `best_found`. With
   `exact_up_to: 0` it gives the same score in 0.4 s, and 21 items take 0.5 s with the defaults.
   README.md warns that long priced traits are slow, but its slowest search of 20 items is 33 s.

## 2027-01-09, of commit 2648ff5
This second review looked where the first didn't. I added the package to a program with `stet add`,
and compared 600 searches of 33 to 135 items, up to half or more of them set aside, with a separate
model. It checked scores, groupings, core groupings, places, and that a ruled-out move raises the
score. **It found no wrong answer, and nothing panicked.** I also tried known trees of up to 300
items with 30% to 85% of their values lost, 1,000 identical items, chains and stars of copies, 2,000
items, all 2,027,025 trees of ten blank items, proteins, the extremes of the options, and searching
again with what `suggest_set_aside` gave. Last, I added blank or duplicate items and compared the
answers. I didn't try the first review's findings again, and the code hasn't changed since.

### Bug: setting small fragments aside takes 14 minutes among 1,000 items
**Input.** Take `time_fragments` in bench/main.stet, which makes every tenth item a fragment and sets
it aside. Use no prices and the default options, and change only the number of items and `known`.
With 0.003, a fragment has about 3 of the 1,000 values.

| Items | `known` | Nothing set aside | Fragments set aside | `trees` | Peak memory |
|-:|-:|-:|-:|-:|-:|
| 200 | 0.003 | 0.8 s | 3 s | 1,218 | 28 MB |
| 500 | 0.003 | 8 s | 64 to 71 s | 7,563 | 216 MB |
| 500 | 0 | 8 s | 133 to 139 s | 14,360 | 372 MB |
| 1,000 | 0.03 | 42 s | 51 s | 430 | 104 MB |
| 1,000 | 0.01 | 36 s | 161 s | 5,460 | 318 MB |
| 1,000 | 0.003 | 24 to 40 s | **833 s** | 27,028 | **1,355 MB** |

**The right answer** is the same result in about the time that it takes with nothing set aside, as in
the fourth row. Each row has just one core tree, and a search without the fragments takes at most 4 s.
README.md says that `trees` can grow to about 2,000 for 200 items, in 3 s. It doesn't warn that five
times the items take over 250 times as long.

**What it did.** It took minutes, and the options are little help. With `tie_limit: 1` and
`starts: 1`, the second row still takes 42 s and keeps 7,820 trees.

### For the owner to decide
README.md names each of these gaps, but they could hurt a user. In 1 and 2, each digit is a trait with
the values 0 and 1, and I checked the right answers by trying every tree.

1. **Items that say nothing can make false groupings appear, even when they're set aside.** Take
   A 1001000, B 1010101, C 0011011, D 1111110, E 0110000, F 1110101 and G 1101000. They have two best
   trees, which share B+F and B+C+D+E+F, and the search says so. Add two blank items and set them
   aside. It now gives one core tree, with `lowest_score`, and also reports C+D and B+E+F, which the
   other best tree breaks. A `tie_limit` of 1,000 gives the right answer in 2 ms, and so do the seeds
   1 to 19. This is the first review's second gap, but brought on by ordinary content. On random inputs
   of 7 to 16 items that had given `all_best_trees`, one to three set-aside blanks changed the core
   groupings in 41 of 1,942, and four duplicates of one item added a false grouping in 20 of 1,021.
2. **Past the tie limit, a place can be false, even for nine items.** Take A 000010011000,
   B 001011101010, C 111011001000, D 100000000100, E 100101110101 and F 100100101000, and set aside
   X ??????????0?, Y ??00????0??? and Z ??0?1???1?1?. The defaults say "Y is among D + E + F" and
   "Z is anywhere, outside D + E + F", with `lowest_score`. A `tie_limit` of 1,000 finds all 410 best
   trees in 3 ms. They share no core grouping, and both are just "anywhere". A higher limit changed a
   place in 15 of 1,376 random `lowest_score` results.
3. **Blank items make a `best_found` score worse, though the spec says that unknown values never force
   a change.** Take 60 of the bench's items, with 50 sites, a `mutation` of 0.3 and no prices. The
   score is 2,092. Add three blank items and set them aside. It's now 2,096, and 20 of the 49 core
   groupings are in none of the cheaper trees. On 300 random inputs of 25 to 60 items, the defaults
   missed the score that 500 starts found 27 times without the blanks, and 47 times with them. Most
   of those were the noisiest inputs.
4. **Twenty short proteins take nearly two minutes, and 21 take 0.2 s.** Use the bench's `evolve` with
   the letters ACDEFGHIKLMNPQRSTVWY, 20 items, 300 sites and a `mutation` of 0.1. Give each site a
   cost of 2, and a price of 1 for I and L, D and E, and K and R. The search takes 100 to 115 s, and
   ends with `best_found`. With `exact_up_to: 0` it gives the same tree in 0.2 s. This is the first
   review's third gap, but README.md's advice to list fewer values can't be followed here.
