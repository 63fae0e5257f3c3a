# Each line is NAME: CONDITION.
All requests: true
Licensing: component = 'licensing' and not referred_in
