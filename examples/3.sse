id: 4
event: ping
data: {}

id: 8
event: price
data: ACME
data: 42.25

id: 5
event: price
data: ACME
data: 42.00

id: 9
data: market closed

