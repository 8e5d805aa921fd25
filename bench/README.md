# Speed

`python3 bench/load.py out/repetend` times these jobs. The times are the medians of five runs on a
shared four-core AMD EPYC with AVX-512, and a megabyte is 10^6 bytes. The windows start at position
10^18, and their denominator is a 64-bit prime.

| Job | Time | Memory |
|-|-|-|
| `digits`, 20 billion in base 10, with the output discarded | 0.23 s | 6.4 MB |
| The same in base 2 | 0.13 s | 6.5 MB |
| The same in base 12 | 0.23 s | 6.5 MB |
| The same in base 16 | 0.24 s | 6.5 MB |
| 2 billion in base 60 | 0.10 s | 7.2 MB |
| 4 billion in base 10, through a pipe | 0.73 s | 2.0 MB |
| `expand 1/1000000007`, a billion digits, piped into `fraction` | 0.29 s | 2.0 MB |
| `fraction`, for a cycle of a million random digits | 0.05 s | 17 MB |
| `find`, ten billion positions for a short run | 0.34 s | 2.2 MB |
| `find`, ten trillion for a run as long as the denominator | 0.19 s | 36 MB |
| `find`, 100 million matches, with the output discarded | 1.8 s | 10 MB |
| `period`, 3,000 runs on 64-bit denominators | 1.9 s | 2.0 MB |

Most of a `period` run goes on starting the process. Starting `find` from a position of ten million
figures adds a few seconds, and the most memory that we've seen such a search take is 70 MB.
