{"shift":{"flights":[{"id":1,"number":"MT 412","destination":"Athens","due_in":710,"due_out":755,"expected_in":723,"log":{"rules":{"airline":"Meltemi Air","minutes":{"values":[3,7,12,12,10,15,15,3]},"notice":{"values":[10,8,10,6,8,0,8,0]},"apart":[["fueling","unloading"],["fueling","boarding"]]},"times":{"arrival":723,"jobs":{"values":[{"done":[723,726]},{"done":[726,733]},{"done":[723,741]},{"done":[733,750]},{"done":[733,747]},{"done":[741,756]},{"done":[750,767]},{"done":[767,770]}]},"departure":770}},"holds":[],"called":["stairs","bags_off","unloading","fueling","cleaning","boarding"],"slot":{"time":770,"ready_then":766}},{"id":2,"number":"NL 287","destination":"Oslo","due_in":750,"due_out":805,"expected_in":758,"log":{"rules":{"airline":"Nordlys","minutes":{"values":[3,8,14,8,10,16,18,3]},"notice":{"values":[10,8,10,6,8,0,8,0]},"apart":[["fueling","unloading"],["fueling","cleaning"],["fueling","boarding"]]},"times":{"arrival":758,"jobs":{"values":[{"done":[758,761]},{"done":[767,775]},{"done":[758,777]},{"running":775},"waiting",{"running":777},"waiting","waiting"]}}},"holds":[{"job":"unloading","reason":"no_bus","since":761,"until":767,"is_open":false}],"called":["stairs","bags_off","unloading","cleaning","fueling"]},{"id":3,"number":"HP 6031","destination":"Bristol","due_in":765,"due_out":805,"expected_in":767,"log":{"rules":{"airline":"Hopper","minutes":{"values":[3,6,10,6,12,12,14,3]},"notice":{"values":[10,8,10,6,8,0,8,0]},"apart":[["fueling","unloading"]]},"times":{"arrival":767,"jobs":{"values":[{"done":[770,773]},{"done":[775,781]},{"done":[767,777]},{"running":781},{"running":781},{"running":777},"waiting","waiting"]}}},"holds":[{"job":"stairs","reason":"no_stairs","since":767,"until":770,"is_open":false},{"job":"unloading","reason":"no_bus","since":773,"until":775,"is_open":false}],"called":["stairs","bags_off","unloading","fueling","cleaning","boarding"]},{"id":4,"number":"MT 418","destination":"Thessaloniki","due_in":800,"due_out":845,"expected_in":800,"log":{"rules":{"airline":"Meltemi Air","minutes":{"values":[3,7,12,12,10,15,15,3]},"notice":{"values":[10,8,10,6,8,0,8,0]},"apart":[["fueling","unloading"],["fueling","boarding"]]},"times":{"jobs":{"values":["waiting","waiting","waiting","waiting","waiting","waiting","waiting","waiting"]}}},"holds":[],"called":[]},{"id":5,"number":"HP 7754","destination":"Milan","due_in":850,"due_out":890,"expected_in":846,"log":{"rules":{"airline":"Hopper","minutes":{"values":[3,6,10,6,12,12,14,3]},"notice":{"values":[10,8,10,6,8,0,8,0]},"apart":[["fueling","unloading"]]},"times":{"jobs":{"values":["waiting","waiting","waiting","waiting","waiting","waiting","waiting","waiting"]}}},"holds":[],"called":[]}],"airlines":[{"airline":"Meltemi Air","minutes":{"values":[3,7,12,12,10,15,15,3]},"notice":{"values":[10,8,10,6,8,0,8,0]},"apart":[["fueling","unloading"],["fueling","boarding"]]},{"airline":"Nordlys","minutes":{"values":[3,8,14,8,10,16,18,3]},"notice":{"values":[10,8,10,6,8,0,8,0]},"apart":[["fueling","unloading"],["fueling","cleaning"],["fueling","boarding"]]},{"airline":"Hopper","minutes":{"values":[3,6,10,6,12,12,14,3]},"notice":{"values":[10,8,10,6,8,0,8,0]},"apart":[["fueling","unloading"]]}],"stairs":2,"buses":1,"next_id":6},"now":785}
