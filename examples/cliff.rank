signal freshness: 0 to 1, increasing
signal links: whole 0 to 1000, increasing

let authority = links / (links + 50)
let recency = if freshness < 0.8 then freshness else 2 * freshness - 1
score = recency + authority
