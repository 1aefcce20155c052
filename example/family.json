{
  "cousins": ["Ada", "Ben", "Cleo", "Dev"],
  "lots": [
    {"keepsakes": [
      {"name": "Wedding album, 1952",
       "marks": [{"points": 30}, {"points": 10}, {"points": 30}, {"points": 20}]},
      {"name": "Wedding portrait",
       "marks": [{"points": 15}, {"points": 5}, {"points": 20}, {"points": 10}]}]},
    {"keepsakes": [
      {"name": "Grandpa's navy album",
       "marks": [{"points": 5}, {"points": 45}, {"points": 0}, {"points": 20}]}]},
    {"keepsakes": [
      {"name": "Oil portrait of Great-aunt Rose",
       "marks": [{"points": 20}, {"points": 0}, {"points": 25}, {"points": 10}]}]},
    {"keepsakes": [
      {"name": "Farm photographs",
       "marks": [{"points": 10}, {"points": 20}, {"points": 0}, {"points": 10}]}]},
    {"keepsakes": [
      {"name": "Seaside album, 1961",
       "marks": [{"points": 10}, {"points": 0}, {"points": 10}, {"points": 10}]}]},
    {"keepsakes": [
      {"name": "Tintype of the twins",
       "marks": [{"points": 0}, {"points": 15}, {"points": 10}, {"points": 5}]}]},
    {"keepsakes": [
      {"name": "School photographs",
       "marks": [{"points": 5}, {"points": 0}, {"points": 5}, {"points": 5}]}]},
    {"keepsakes": [
      {"name": "Christmas slides",
       "marks": [{"points": 5}, {"points": 5}, {"points": 0}, {"points": 10}]}]},
    {"keepsakes": [
      {"name": "Unknown man with a bicycle",
       "marks": [{"points": 0}, {"points": 0}, {"points": 0}, {"points": 0}]}]}
  ]
}
