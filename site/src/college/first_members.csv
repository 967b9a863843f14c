name,allowance,is_opted_out
Maya Okafor,2,false
Theo Lindqvist,2,false
Priya Raman,2,false
Jonah Whitfield,1,false
Lucía Ferrer,2,false
Samir Haddad,1,false
Wren Calloway,2,false
Kenji Mori,2,false
Nell Abernathy,2,false
Dev Malhotra,2,false
Odile Marchand,2,false
Caleb Nwosu,3,false
Hana Petrov,2,false
Rafael Duarte,3,false
Judith Ashby,2,true
Walter Osei,1,false
Zadie Brooks,2,false
Mateo Ruiz,3,false
Freya Dunmore,2,false
Idris Bello,2,false
Sunny Park,2,true
Anouk Visser,3,false
Gideon Marsh,2,false
Colette Rivard,1,false
Arlo Finch,2,false
Yasmin Saleh,2,false
Bram Koster,2,false
Leila Farouk,3,false
Tomás Varga,2,false
Edith Lowell,2,false
Kwame Asante,2,false
Marit Solberg,1,true
Imogen Tate,2,false
Felix Adeyemi,2,false
Noor Rahimi,3,false
Oskar Brandt,2,true
Mei Tanaka,2,false
Callum Reid,3,false
Esther Goldin,2,false
Victor Amadi,1,false
Tess Holloway,3,false
Ravi Menon,2,false
Sigrid Nyberg,2,false
Emeka Obi,2,false
Paloma Reyes,3,false
Angus Moray,2,false
Lian Zhou,2,false
Beatrix Hale,1,false
Amara Diallo,2,false
Ben Sorensen,2,false
Chiara Conti,2,false
Ingrid Vance,4,false
Yusuf Demir,2,false
Rosa Quintero,3,false
Harold Kimura,1,true
Miriam Adler,2,false
Eli Navarro,2,false
Saoirse Quinn,2,false
Darius Cole,2,false
Anika Bose,3,false
Lorenzo Gatti,3,false
Thandi Mokoena,2,false
Patrick Yeo,1,false
Ruth Castellan,1,false
Poppy Lang,3,false
Omar Siddiqui,2,false
Greta Hoffman,2,false
Nico Baptiste,2,false
Farah Aziz,2,false
Hugo Delacroix,3,false
Winnie Achebe,2,true
Stellan Berg,1,false
