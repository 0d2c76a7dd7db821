{"tree":{"newick":"('Indo hyus',((Pakicetus,Dorudon),Rodhocetus));","changes":2},"trees_found":3,"shortest_trees":3,"consensus":"('Indo hyus',(Pakicetus,Dorudon,Rodhocetus));","some_trees_dropped":false,"disputes":2,"important_disputes":1,"disputes_to_examine":2,"bones":[{"specimen":"Dorudon","code":"MLJKXL","bone":"M1","features":["cusps","fusion"]}]}
