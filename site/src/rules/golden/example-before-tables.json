{"format":"village-tally-plan","plan":{"title":"Rampur village health tally","spare_room":25,"offices":[{"id":1,"name":"Primary health centre"},{"id":2,"name":"Anganwadi office"},{"id":3,"name":"District health office"}],"totals":[{"id":31,"office":1,"name":"Child diarrhoea visits","activities":[21],"group":{"ages":{"from":0,"until":60},"sexes":"everyone"},"counting":"times"},{"id":32,"office":1,"name":"Infant illnesses seen","activities":[21,22],"group":{"ages":{"from":0,"until":12},"sexes":"everyone"},"counting":"times"},{"id":33,"office":1,"name":"Pregnancy checks","activities":[23],"group":{"ages":{"from":0,"until":1800},"sexes":"everyone"},"counting":"times"},{"id":34,"office":1,"name":"ORS packets given","activities":[26],"group":{"ages":{"from":0,"until":1800},"sexes":"everyone"},"counting":"times"},{"id":35,"office":1,"name":"Meetings held","activities":[24,25],"group":{"ages":{"from":0,"until":1800},"sexes":"everyone"},"counting":"times"},{"id":36,"office":2,"name":"Diarrhoea in toddlers","activities":[21],"group":{"ages":{"from":6,"until":36},"sexes":"everyone"},"counting":"times"},{"id":37,"office":2,"name":"Diarrhoea in pre-schoolers","activities":[21],"group":{"ages":{"from":36,"until":72},"sexes":"everyone"},"counting":"times"},{"id":38,"office":2,"name":"Iron for adolescent girls","activities":[27],"group":{"ages":{"from":120,"until":240},"sexes":{"only":"female"}},"counting":"times"},{"id":39,"office":2,"name":"ORS for young babies","activities":[26],"group":{"ages":{"from":0,"until":6},"sexes":"everyone"},"counting":"times"},{"id":40,"office":3,"name":"Fever in young children","activities":[22],"group":{"ages":{"from":0,"until":60},"sexes":"everyone"},"counting":"times"},{"id":41,"office":3,"name":"Fever in adults","activities":[22],"group":{"ages":{"from":180,"until":1800},"sexes":"everyone"},"counting":"times"},{"id":42,"office":3,"name":"Teenage pregnancy checks","activities":[23],"group":{"ages":{"from":0,"until":240},"sexes":"everyone"},"counting":"times"},{"id":43,"office":3,"name":"Pregnant women reached","activities":[23],"group":{"ages":{"from":0,"until":1800},"sexes":"everyone"},"counting":"people"}],"blocks":[{"id":11,"name":"Home visits","kind":"visits","age_detail":"months","knows_sex":true},{"id":12,"name":"Meetings","kind":"meetings","age_detail":"unknown","knows_sex":false},{"id":13,"name":"Supplies","kind":"supplies","age_detail":"years","knows_sex":true}],"activities":[{"id":21,"name":"Diarrhoea","block":11,"workload":[{"marks":12,"group":{"ages":{"from":0,"until":12},"sexes":"everyone"}},{"marks":36,"group":{"ages":{"from":12,"until":72},"sexes":"everyone"}},{"marks":8,"group":{"ages":{"from":72,"until":1800},"sexes":"everyone"}}]},{"id":22,"name":"Fever","block":11,"workload":[{"marks":35,"group":{"ages":{"from":0,"until":60},"sexes":"everyone"}},{"marks":25,"group":{"ages":{"from":60,"until":180},"sexes":"everyone"}},{"marks":50,"group":{"ages":{"from":180,"until":1800},"sexes":"everyone"}}]},{"id":23,"name":"Pregnancy check","block":11,"workload":[{"marks":6,"group":{"ages":{"from":216,"until":240},"sexes":{"only":"female"}}},{"marks":34,"group":{"ages":{"from":240,"until":480},"sexes":{"only":"female"}}}]},{"id":24,"name":"Mothers’ meeting","block":12,"workload":[{"marks":4,"group":{"ages":{"from":0,"until":1800},"sexes":"everyone"}}]},{"id":25,"name":"Youth meeting","block":12,"workload":[{"marks":2,"group":{"ages":{"from":0,"until":1800},"sexes":"everyone"}}]},{"id":26,"name":"ORS packet","block":13,"workload":[{"marks":110,"group":{"ages":{"from":0,"until":72},"sexes":"everyone"}}]},{"id":27,"name":"Strip of iron tablets","block":13,"workload":[{"marks":60,"group":{"ages":{"from":120,"until":240},"sexes":{"only":"female"}}},{"marks":45,"group":{"ages":{"from":240,"until":600},"sexes":"everyone"}}]}]}}