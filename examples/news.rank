# A ranking formula for news search. Every signal moves its score the right way.
signal relevance: 0 to 1, increasing
signal freshness: 0 to 1, increasing
signal links: whole 0 to 1000000, increasing
signal clicks: whole 0 to 100000, increasing
signal views: whole 0 to 100000, any
signal spam: 0 to 1, decreasing
signal load_seconds: 0 to 30, decreasing
signal words: whole 0 to 20000, any
signal is_https: whole 0 to 1, increasing

curve length_fit = (0, 0.2), (600, 1), (3000, 1), (20000, 0.7)
curve speed = (0, 1), (2.5, 1), (4, 0.8), (30, 0.3)
steps trust = (0, 1), (0.5, 0.6), (0.9, 0.1)

let authority = links / (links + 50)
let click_rate = if views > 0 then min(clicks / views, 0.4) else 0.05
let recency = if freshness < 0.8 then 0.5 * freshness else 3 * freshness - 2
let quality = 0.5 * relevance + 0.3 * authority + 0.5 * click_rate
let featured = if quality > 0.7 and spam < 0.1 then 1.25 else 1

score = (quality + 0.3 * recency * relevance + 0.02 * is_https)
  * featured * length_fit(words) * speed(load_seconds) * trust(spam) / (1 + spam^2)
