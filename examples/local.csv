language,phrase,abbreviation
en,fracture,fracture
en,stretcher,strch
