# Speed
These times are for one Xeon core with AVX2. At 60 frames a second, a frame lasts 16,667 µs.

bench/election_night.stet plays four hours (864,000 frames), with 2,000 headlines and 500 corrections every 30 seconds. The whole program peaks at 3 MB, of which the larger pictures are 1.5 MB.

| Strip | `Ticker.sliding` | `Ticker` | Reading every byte adds |
|-|-:|-:|-:|
| 1,920 by 48, at 3 pixels a frame | 0.13 s | 3.8 s | 4 s |
| 3,840 by 96, at 8 pixels a frame | 0.30 s | 15 s | 16 s |

bench/main.stet tries other sizes, with a `Ticker` that's 48 pixels tall.

| Case | A frame takes |
|-|-:|
| Idle, with no headlines or 100,000 held ones | 0.04 µs |
| 16 wide | 0.2 µs |
| 1,920 wide, with 100 headlines | 6 µs |
| 3,840 wide | 12 µs |
| 1,920 wide, with a whole new screen each frame | 20 µs |
| 65,535 wide, with a whole new screen each frame | 1,600 µs |

An edit finds its headline in a hash table, and keeps track of the earliest start time (schedule/starts.stet), so an idle frame never searches for one. A frame in which a headline begins or is due to expire looks through the whole queue, which takes about 500 µs for 100,000 headlines, or 1 ms if they have start times and intervals. A headline is measured as it begins, which takes 2 to 3 ms for one of 1 MB.
