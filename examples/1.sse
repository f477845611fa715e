retry: 3000

id: 1
data: market open

id: 2
event: price
data: ACME
data: 41.50

id: 3
event: price
data: AC