{
  "incident": "2417",
  "meeting_point": "Torlundy car park",
  "coordinates": ["NN 166 712"],
  "hazards": ["rockfall in north gully"],
  "details": [
    {"kind": "note", "text": "his friend is waiting at the hut"},
    {"kind": "weather", "text": "visibility approximately 20 m"},
    {"kind": "equipment", "text": "stretcher"},
    {"kind": "casualty", "text": "man, suspected ankle fracture"},
    {"kind": "access", "text": "no helicopter"}
  ]
}
