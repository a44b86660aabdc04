# BM25 for one word, weighted by popularity and by freshness.
signal tf: whole 0 to 500, increasing
signal df: whole 1 to 1000000, decreasing
signal length: whole 1 to 20000, decreasing
signal links: whole 0 to 10000, increasing
signal age: 0 to 3650, decreasing

let idf = ln(1 + (1000000 - df + 0.5) / (df + 0.5))
let bm25 = idf * tf * 2.2 / (tf + 1.2 * (0.25 + 0.75 * length / 400))
let popular = sqrt(ln(1 + links) / ln(10001))
let fresh = exp(-age / 30)
score = bm25 * (1 + popular + fresh - popular * fresh)
