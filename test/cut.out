Displacements on 2027-01-08
#  Worker              Loses                Outcome
1  Ana Ruiz (101)      bun-oven (cut)       displaces Femi Adeyemi (106) as bread-oven (seniority in bread: 5,754 to 2,412)
2  Ben Okafor (102)    bun-mixer (cut)      laid off
3  Femi Adeyemi (106)  bread-oven (step 1)  displaces Grace Lin (107) as packer (plant seniority: 3,063 to 2,867)
4  Grace Lin (107)     packer (step 3)      laid off

Laid off
Worker            Job
Ben Okafor (102)  bun-mixer
Grace Lin (107)   packer
