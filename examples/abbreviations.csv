language,phrase,abbreviation
en,approximately,approx
en,casualty,cas
en,fracture,fx
en,helicopter,heli
en,north,N
en,search dog,SAR dog
en,stream,str
en,stretcher,str
en,suspected,susp
en,visibility,vis
de,Hubschrauber,Heli
de,Fraktur,Fx
de,ungefähr,ca.
de,Verdacht auf,V.a.
de,Lawinenverschüttetensuchgerät,LVS
fr,hélicoptère,hélico
fr,environ,env.
fr,victime,vict.
