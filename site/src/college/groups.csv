id,name,kind,size
econ,Economics 101,class,320
chemistry,Organic Chemistry,class,140
algorithms,Algorithms,class,90
drawing,Life Drawing,class,18
ethics,Medical Ethics,class,16
tidepools,Tide Pool Ecology,class,14
poetry,Advanced Poetry,class,12
greek,Ancient Greek,class,6
choir,Larkfield Voices,club,60
debate,Larkfield Debate,club,36
paper,The Daily Lark,club,30
garden,Canal Street Gardeners,club,28
crew,Larkfield Crew,club,24
rescue,Mountain Rescue,club,22
radio,Radio Larkfield,club,20
swimmers,Cold Water Swimmers,club,15
trustees,The Scholarship Board,club,10
improv,The Understudies,club,9
quiz,The Tuesday Quiz Team,club,6
meridian,Meridian Systems,job,2400
hospital,St. Brendan's Hospital,job,900
abbott,Abbott & Crane,job,260
pelagic,The Pelagic Institute,job,120
planning,City Planning,job,70
heron,Heron Books,job,45
lantern,Lantern Pictures,job,35
camp,Camp Kestrel,job,25
juniper,Juniper Kitchen,job,20
petrel,Petrel Expeditions,job,18
aid,Harbor Legal Aid,job,16
clinic,Eastside Free Clinic,job,14
buttery,The Buttery Café,job,12
oriel,Studio Oriel,job,11
tinkerbox,Tinkerbox,job,10
northlight,Northlight Films,job,9
library,The Night Library,job,8
mill,Old Mill Bakery,job,8
margin,Margin Quarterly,job,7
