# Reviews

## 2027-01-09, of commit 3f4d041
I called the built package from a program of my own, and compared about 12,000 random searches with
a separate slow model. Most had 2 to 22 items, with ties, unknown values, prices, ordered traits,
costs of 0 and a billion, originals, set-aside items and small limits. The model checked scores,
trees, groupings, core trees, places, suggestions, histories and alternatives, and tried every tree
of up to 7 items. **It found no wrong answer.** I also tried odd names, searches of up to 1,200
items, 20,000 traits, 3,000 values and 100 set-aside items, and changing one argument to compare
times.

### Bug: a different cost for each trait takes minutes, where one cost takes a second
**Input.** Take the 500 items and 1,000 sites of bench/main.stet, with a `mutation` of 0.02, no
prices and the default options. Weight the sites, as a user does who trusts some more than others,
by setting each one's `cost`.

| Site n's `cost` | Time, in two runs | Score |
|-|-:|-:|
| 2 | 0.8 to 1 s | 30,016 |
| `1 + n % 10` | 2 to 3 s | 82,289 |
| `1 + n % 100` | 18 to 24 s | 752,829 |
| `1000 + n` | **314 to 370 s** | 22,445,721 |
| `1000 + n`, with a fifth value "N" that no item has, and a price of `1001 + n` between A and N | 35 to 40 s | 22,445,721 |

**The right answer** is this result in seconds, and no slower than with prices. The last row is the
same problem with something useless added, and it's about nine times as fast. README.md gives 0.6 s
for this size, or 19 s with prices, and doesn't warn that weights are slow.

**What it did.** It took five or six minutes, and the run peaked at 390 MB. Each row gave one tree
with 497 groupings.

### For the owner to decide
README.md or NOTES.md names each of these gaps, but they could hurt a user.

1. **A named original is silently passed over, so a change still runs backwards.** Take the ticket's
   month, whose original is May, and its verse. A and B have April and kept, and C and D have May
   and lost. The top has April, and the history marks April → May on the ancestor of C and D, the
   copies with the right reading. That's what the ticket set out to stop, and it takes only one
   neighbor sharing the oldest copy's slip. Nothing in the history or its drawing says so.
   It happens even where the right direction costs no more. With the ordered values small, medium
   and large, and large as the original, A small and B medium give small → medium on B. This is the
   open question in NOTES.md.
2. **Past the tie limit, a reported grouping can be false, even for ten items.** Each digit is a
   trait with the values 0 and 1: A 01110000100, B ?0??0??0101, C 11110?00110, D 1?000000111,
   E 01110001011, F 01110000111, G 11000000110, H 111?0000111, I 11110110101 and J 01010010111.
   The defaults report D+G, with `lowest_score`. A `tie_limit` of 5,000 finds all 1,432 best trees
   in 13 ms, and they share no grouping. On random inputs of 9 to 22 items, a higher limit and
   `exact_up_to` broke a grouping of 16 in 657 `lowest_score` results, and 29 in 514 `best_found`
   ones.
3. **One long ordered trait makes a search of 20 items take minutes.** Take 20 of the bench's items,
   with 50 sites and a `mutation` of 0.1. Add a `Trait.ordered` with the values 0 to 99, in which
   item n has `n * 37 % 100`. The search takes 140 s, and ends with `best_found`. With
   `exact_up_to: 0` it gives the same score in 0.4 s, and 21 items take 0.5 s with the defaults.
   README.md warns that long priced traits are slow, but its slowest search of 20 items is 33 s.
