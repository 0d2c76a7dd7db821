{"name":"Dorudon",
 "merged":{"cusps":{"state":"present"},"fusion":{"uncertain":["fused","loose"]}},
 "disputes":[
  {"feature":"cusps","bone":"molar","important":false,"worth_examining":false,
   "scores":{"ann":{"state":"present"},"bo":{"state":"absent"}},
   "alternatives":[],"agreed":{"score":{"state":"present"},"revision":1}},
  {"feature":"fusion","bone":"sacrum","important":false,"worth_examining":false,
   "scores":{"ann":{"state":"loose"},"bo":{"state":"fused"}},
   "alternatives":[{"reading":{"state":"loose"},"changes":3,"rules_out":0},
                   {"reading":{"state":"fused"},"changes":2,"rules_out":0}]}],
 "some_trees_dropped":false}
