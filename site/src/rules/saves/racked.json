{"seed":4,"moves":[
{"work":[{"bottles":45,"grapes":"hillside","most_must":100,"lay_down":25,"from_rack":[]},2]},
{"work":[{"bottles":45,"grapes":"hillside","most_must":0,"lay_down":25,"from_rack":[[1901,25],[1902,25]]},1]},
{"buy_cask":["cherry",10]},
{"work":[{"bottles":40,"grapes":"hillside","most_must":100,"tap":{"at":2,"bottles":30},"lay_down":8,"from_rack":[]},5]},
"add_room",
{"work":[{"bottles":35,"grapes":"hillside","most_must":100,"lay_down":15,"from_rack":[[1903,999],[1900,4]]},3]},
{"work":[{"bottles":20,"grapes":"plain","most_must":100,"lay_down":30,"from_rack":[[1910,15],[1911,15]]},1]},
{"work":[{"bottles":50,"grapes":"hillside","most_must":100,"lay_down":6,"from_rack":[]},4]},
{"work":[{"bottles":45,"grapes":"hillside","most_must":100,"lay_down":20,"from_rack":[[1904,3]]},4]},
"take_keys",
{"work":[{"bottles":45,"grapes":"old_vines","most_must":100,"lay_down":10,"from_rack":[[1912,19],[1905,8]]},3]}
]}
