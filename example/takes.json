[
  {"name": "mon-1", "day": "2027-01-04", "length_ms": 7670, "words": [
    {"text": "the", "start_ms": 500, "end_ms": 750},
    {"text": "tide", "start_ms": 770, "end_ms": 1070},
    {"text": "was", "start_ms": 1090, "end_ms": 1340},
    {"text": "out", "start_ms": 1360, "end_ms": 1610},
    {"text": "Mara", "start_ms": 2230, "end_ms": 2530},
    {"text": "walked", "start_ms": 2550, "end_ms": 2950},
    {"text": "to", "start_ms": 2970, "end_ms": 3170},
    {"text": "the", "start_ms": 3190, "end_ms": 3440},
    {"text": "cold", "start_ms": 3460, "end_ms": 3760},
    {"text": "pier", "start_ms": 3780, "end_ms": 4080},
    {"text": "nobody", "start_ms": 4700, "end_ms": 5100},
    {"text": "had", "start_ms": 5120, "end_ms": 5370},
    {"text": "seen", "start_ms": 5390, "end_ms": 5690},
    {"text": "the", "start_ms": 5710, "end_ms": 5960},
    {"text": "boat", "start_ms": 5980, "end_ms": 6280},
    {"text": "since", "start_ms": 6300, "end_ms": 6650},
    {"text": "Monday", "start_ms": 6670, "end_ms": 7070}
  ]},
  {"name": "mon-2", "day": "2027-01-04", "length_ms": 2900, "words": [
    {"text": "Mara", "start_ms": 500, "end_ms": 800},
    {"text": "walked", "start_ms": 820, "end_ms": 1220},
    {"text": "to", "start_ms": 1240, "end_ms": 1440},
    {"text": "the", "start_ms": 1460, "end_ms": 1710},
    {"text": "old", "start_ms": 1730, "end_ms": 1980},
    {"text": "pier", "start_ms": 2000, "end_ms": 2300}
  ]},
  {"name": "tue-1", "day": "2027-01-05", "length_ms": 3230, "words": [
    {"text": "the", "start_ms": 500, "end_ms": 750},
    {"text": "old", "start_ms": 770, "end_ms": 1020},
    {"text": "pier", "start_ms": 1040, "end_ms": 1340},
    {"text": "nobody", "start_ms": 1960, "end_ms": 2360},
    {"text": "had", "start_ms": 2380, "end_ms": 2630}
  ]},
  {"name": "tue-2", "day": "2027-01-05", "rejected": true, "length_ms": 3160, "words": [
    {"text": "since", "start_ms": 500, "end_ms": 850},
    {"text": "Sunday", "start_ms": 870, "end_ms": 1270},
    {"text": "she", "start_ms": 1890, "end_ms": 2140},
    {"text": "waited", "start_ms": 2160, "end_ms": 2560}
  ]}
]
