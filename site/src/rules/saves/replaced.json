{"seed":4,"moves":[
{"replace_cask":[3,"chestnut",60]},
{"replace_cask":[1,"chestnut",15]},
{"work":[{"bottles":45,"grapes":"hillside","lay_down":5},5]},
{"replace_cask":[2,"cherry",25]},
{"work":[{"bottles":45,"grapes":"hillside"},5]},
{"buy_cask":["chestnut",80]},
{"replace_cask":[0,"mulberry",40]},
{"work":[{"bottles":45,"grapes":"hillside"},5]},
{"work":[{"bottles":45,"grapes":"hillside"},5]},
"take_keys",
{"replace_cask":[4,"acacia",25]},
{"replace_cask":[2,"oak",100]},
{"work":[{"bottles":45,"grapes":"hillside"},2]}
]}
