{"tree":{"newick":"(Indohyus,((Pakicetus,Dorudon),Rodhocetus));","changes":2},"trees_found":3,"shortest_trees":3,"consensus":"(Indohyus,(Pakicetus,Dorudon,Rodhocetus));","some_trees_dropped":false,"disputes":2,"important_disputes":1,"bones":[{"specimen":"Dorudon","code":"LFLV7D","bone":"molar","features":["cusps"]}]}
