{"name":"Dorudon","merged":{"cusps":{"uncertain":["absent","present"]},"fusion":{"uncertain":["fused","loose"]}},"disputes":[{"feature":"cusps","bone":"molar","important":true,"scores":{"ann":{"state":"present"},"bo":{"state":"absent"}},"alternatives":[{"reading":{"state":"present"},"changes":3,"favors":{"tree":2,"changes":2}},{"reading":{"state":"absent"},"changes":2}]},{"feature":"fusion","bone":"sacrum","important":false,"scores":{"ann":{"state":"loose"},"bo":{"state":"fused"}},"alternatives":[{"reading":{"state":"loose"},"changes":2},{"reading":{"state":"fused"},"changes":2}]}],"some_trees_dropped":false}
