: welcome back

id: 2
event: price
data: ACME
data: 41.50

id: 3
event: price
data: ACME
data: 41.75

data: tick

data: tick

