name,class_year,field,job,allowance,is_opted_out,topic,stints
Maya Okafor,2026,publishing,,2,false,how a manuscript becomes a book,crew 2022-2026; buttery 2023-2025; tidepools 2023; econ 2023
Theo Lindqvist,2026,film,,2,false,how documentaries get their funding,debate 2022-2026; library 2023-2026; econ 2023; garden 2024-2026
Priya Raman,2025,architecture,,2,false,how old buildings find new uses,radio 2021-2025; poetry 2022-2023; camp 2022-2024
Jonah Whitfield,2026,software,,1,false,how to get a first programming job,improv 2022-2026; greek 2023-2024; buttery 2024-2026
Lucía Ferrer,2025,oceans,,2,false,how to get a berth on a research ship,paper 2021-2025; drawing 2022; library 2022-2024
Samir Haddad,2026,medicine,,1,false,what a year in a free clinic is like,radio 2022-2026; algorithms 2023; mill 2025-2026
Wren Calloway,2025,law,,2,false,how lawyers keep tenants in their homes,improv 2021-2025; drawing 2022-2023; swimmers 2024-2026
Kenji Mori,2026,food,,2,false,what it takes to open a bakery,paper 2022-2026; chemistry 2023; ethics 2023; rescue 2025-2026
Nell Abernathy,2021,publishing,Editorial assistant,2,false,reading the slush pile,paper 2017-2021; poetry 2019-2020; library 2019-2021; heron 2022-2026
Dev Malhotra,2020,publishing,Book publicist,2,false,getting a first novel noticed,radio 2016-2020; improv 2017-2020; econ 2017; heron 2021-2026
Odile Marchand,2017,publishing,Translator,2,false,selling books across languages,greek 2014-2016; poetry 2016; margin 2018-2023; choir 2020-2026
Caleb Nwosu,2014,publishing,Literary agent,3,false,what makes a pitch stand out,debate 2010-2014; heron 2015-2020; quiz 2019-2026
Hana Petrov,2010,publishing,Art director,2,false,designing book covers,drawing 2008-2009; paper 2006-2010; heron 2012-2026; garden 2016-2022
Rafael Duarte,2005,publishing,Magazine editor,3,false,running a small magazine,poetry 2003-2004; radio 2001-2005; margin 2009-2026; swimmers 2015-2022
Judith Ashby,1999,publishing,Editorial director,2,true,building a list of authors,paper 1995-1999; heron 2001-2026; trustees 2016-2022
Walter Osei,1993,publishing,Publisher,1,false,keeping a small press alive,greek 1990-1992; margin 1998-2019; heron 2020-2026; trustees 2010-2018
Zadie Brooks,2023,film,Assistant editor,2,false,life in the cutting room,improv 2019-2023; radio 2020-2023; lantern 2024-2026
Mateo Ruiz,2020,film,Sound recordist,3,false,freelancing on location,radio 2016-2020; camp 2018-2022; northlight 2021-2026
Freya Dunmore,2018,film,Screenwriter,2,false,finishing a first script,improv 2014-2018; poetry 2016-2017; buttery 2015-2018; lantern 2020-2025
Idris Bello,2015,film,Cinematographer,2,false,filming at sea,drawing 2013; crew 2011-2015; petrel 2017-2019; northlight 2019-2026
Sunny Park,2011,film,Casting director,2,true,what happens in an audition,improv 2007-2011; lantern 2013-2026; choir 2015-2021
Anouk Visser,2007,film,Documentary director,3,false,raising money for true stories,paper 2003-2007; northlight 2010-2026; swimmers 2018-2025
Gideon Marsh,2001,film,Film producer,2,false,budgets and how they break,debate 1997-2001; abbott 2004-2008; lantern 2009-2026; trustees 2019-2026
Colette Rivard,1994,film,Festival programmer,1,false,how festivals choose films,radio 1990-1994; lantern 1998-2014; northlight 2015-2020; choir 2008-2026
Arlo Finch,2023,architecture,Junior designer,2,false,putting a portfolio together,drawing 2021-2022; crew 2019-2023; oriel 2024-2026
Yasmin Saleh,2020,architecture,Transport planner,2,false,streets that people like,debate 2016-2020; library 2018-2020; planning 2021-2026; garden 2022-2026
Bram Koster,2017,architecture,Model maker,2,false,thinking with cardboard,drawing 2015-2016; improv 2013-2017; oriel 2018-2026
Leila Farouk,2013,architecture,Landscape architect,3,false,parks that soak up floods,tidepools 2011; crew 2009-2013; planning 2015-2022; garden 2015-2026
Tomás Varga,2009,architecture,Structural engineer,2,false,why buildings stay up,algorithms 2007; oriel 2013-2021; rescue 2012-2026
Edith Lowell,2004,architecture,Conservation architect,2,false,giving old mills new work,greek 2001-2003; drawing 2002; oriel 2008-2026; choir 2012-2026
Kwame Asante,1999,architecture,Chief city planner,2,false,how a city makes up its mind,debate 1995-1999; planning 2002-2026; trustees 2014-2021
Marit Solberg,1992,architecture,Founding partner,1,true,starting a practice,drawing 1990-1991; planning 1994-2003; oriel 2004-2026
Imogen Tate,2021,software,Web developer,2,false,getting through interviews,algorithms 2019; paper 2017-2021; camp 2019-2023; tinkerbox 2023-2026
Felix Adeyemi,2020,software,Data engineer,2,false,a first year at a giant company,algorithms 2019; crew 2016-2020; meridian 2020-2026; rescue 2021-2026
Noor Rahimi,2017,software,Product designer,3,false,moving from art into software,drawing 2015; library 2014-2017; tinkerbox 2019-2026; quiz 2021-2026
Oskar Brandt,2014,software,Security researcher,2,true,breaking things for a living,algorithms 2012; radio 2010-2014; meridian 2014-2026; swimmers 2019-2026
Mei Tanaka,2011,software,Startup founder,2,false,hiring the first ten people,debate 2007-2011; meridian 2011-2016; tinkerbox 2017-2026
Callum Reid,2006,software,Scientific programmer,3,false,writing code for scientists,crew 2002-2006; algorithms 2004; pelagic 2008-2018; tinkerbox 2019-2024; garden 2018-2026
Esther Goldin,2000,software,Engineering director,2,false,what managers look for,greek 1998-2000; meridian 2002-2026; trustees 2018-2026
Victor Amadi,1994,software,Compiler engineer,1,false,staying curious for thirty years,radio 1990-1994; meridian 1996-2026; choir 2005-2026
Tess Holloway,2023,oceans,Research technician,3,false,a first season at sea,crew 2019-2023; tidepools 2022-2023; petrel 2024-2026; quiz 2024-2026
Ravi Menon,2020,oceans,Doctoral student,2,false,choosing a supervisor,tidepools 2018-2019; chemistry 2018; improv 2016-2020; pelagic 2021-2026
Sigrid Nyberg,2017,oceans,Submersible pilot,2,false,working a mile underwater,crew 2013-2017; petrel 2018-2026; swimmers 2020-2026
Emeka Obi,2013,oceans,Fisheries adviser,2,false,turning data into policy,tidepools 2011-2012; debate 2009-2013; pelagic 2015-2026; choir 2018-2026
Paloma Reyes,2009,oceans,Kelp ecologist,3,false,replanting forests under the sea,tidepools 2007-2008; buttery 2006-2009; petrel 2012-2020; pelagic 2021-2026
Angus Moray,2004,oceans,Expedition leader,2,false,who gets picked for a voyage,crew 2000-2004; petrel 2007-2026; rescue 2008-2019
Lian Zhou,1998,oceans,Climate modeler,2,false,forecasting the currents,algorithms 1996; greek 1996-1998; pelagic 2003-2026; garden 2010-2020
Beatrix Hale,1992,oceans,Institute director,1,false,winning research grants,tidepools 1990-1991; petrel 1995-2009; pelagic 2010-2026; trustees 2012-2020
Amara Diallo,2023,medicine,Medical student,2,false,applying to medical school,ethics 2022-2023; chemistry 2021; library 2021-2023; clinic 2024-2026
Ben Sorensen,2021,medicine,Paramedic,2,false,keeping calm on night shifts,crew 2017-2021; camp 2019-2022; hospital 2022-2026; rescue 2022-2026
Chiara Conti,2018,medicine,Midwife,2,false,training on the wards,ethics 2016-2017; buttery 2015-2018; hospital 2020-2026; choir 2021-2026
Ingrid Vance,2014,medicine,Family doctor,4,false,medicine for people without insurance,ethics 2012-2013; radio 2010-2014; clinic 2019-2026; quiz 2018-2026; swimmers 2017-2026
Yusuf Demir,2010,medicine,Emergency physician,2,false,choosing a specialty,chemistry 2008; improv 2006-2010; hospital 2015-2026; rescue 2015-2024
Rosa Quintero,2005,medicine,Clinic director,3,false,running a clinic on donations,ethics 2003-2004; library 2002-2005; clinic 2011-2026; garden 2014-2026
Harold Kimura,1999,medicine,Heart surgeon,1,true,the long road to surgery,crew 1995-1999; chemistry 1997; hospital 2005-2026
Miriam Adler,1993,medicine,Epidemiologist,2,false,tracing an outbreak,ethics 1991-1992; hospital 1998-2010; clinic 2011-2018; trustees 2015-2024
Eli Navarro,2023,law,Paralegal,2,false,trying law before law school,debate 2019-2023; buttery 2021-2023; aid 2024-2026
Saoirse Quinn,2020,law,Trainee solicitor,2,false,surviving a big firm,debate 2016-2020; poetry 2019-2020; abbott 2023-2026; choir 2022-2026
Darius Cole,2016,law,Public defender,2,false,a first day in court,ethics 2015-2016; paper 2012-2016; aid 2019-2026; rescue 2018-2023
Anika Bose,2012,law,Copyright lawyer,3,false,contracts for writers and artists,poetry 2010-2011; abbott 2015-2018; heron 2019-2026; aid 2022-2026
Lorenzo Gatti,2008,law,Housing lawyer,3,false,stopping an eviction,debate 2004-2008; buttery 2005-2008; aid 2012-2026; garden 2019-2026
Thandi Mokoena,2003,law,Environmental lawyer,2,false,taking polluters to court,tidepools 2001; paper 1999-2003; abbott 2006-2013; pelagic 2014-2026; quiz 2015-2020
Patrick Yeo,1998,law,Managing partner,1,false,what firms want in a trainee,debate 1994-1998; abbott 2001-2026; choir 2010-2019
Ruth Castellan,1992,law,Appeals judge,1,false,clerking for a judge,greek 1989-1991; aid 1996-2014; trustees 2011-2026
Poppy Lang,2023,food,Pastry cook,3,false,starting work at four in the morning,buttery 2020-2024; poetry 2020-2022; greek 2022-2023; mill 2024-2026
Omar Siddiqui,2021,food,Line cook,2,false,a first year on the line,buttery 2018-2021; radio 2017-2021; juniper 2022-2026
Greta Hoffman,2018,food,Cookbook writer,2,false,testing a recipe twenty times,paper 2014-2018; margin 2019-2022; mill 2022-2025
Nico Baptiste,2015,food,Oyster farmer,2,false,selling straight to chefs,tidepools 2013-2014; crew 2011-2015; juniper 2016-2019; swimmers 2021-2026
Farah Aziz,2011,food,Head chef,2,false,running a kind kitchen,buttery 2008-2011; chemistry 2008; juniper 2014-2026; garden 2020-2026
Hugo Delacroix,2006,food,Bakery owner,3,false,the sums behind a loaf,library 2003-2006; juniper 2008-2013; mill 2014-2026; choir 2016-2026
Winnie Achebe,2000,food,Restaurant critic,2,true,writing about dinner,paper 1996-2000; margin 2003-2012; quiz 2012-2019
Stellan Berg,1994,food,Restaurateur,1,false,opening a place and keeping it open,crew 1990-1994; juniper 2001-2026; trustees 2020-2026
