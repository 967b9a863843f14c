# Brings each field up to the limit, of three graduates and twelve people with jobs.
for field in publishing film architecture software oceans food medicine law; do
  for n in 1 2; do echo "Graduate $field $n,2027,$field,,2,false,work,crew 2023-2026"; done
  for n in 1 2 3 4; do echo "Worker $field $n,2026,$field,Trainee,2,false,work,crew 2023-2026"; done
done >> "$members"
