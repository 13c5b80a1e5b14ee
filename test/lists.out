By plant seniority on 2027-01-08
#  Worker               Days  Job          Notes
1  Ana Ruiz (101)      6,486  bun-oven
2  Ben Okafor (102)    5,597  bun-mixer
3  Dev Patel (104)     4,722  packer
4  Carla Novak (103)   4,722  bread-mixer
5  Elena Rossi (105)   3,761  bun-oven     laid off, frozen, ends 2028-03-02
6  Femi Adeyemi (106)  3,063  bread-oven
7  Grace Lin (107)     2,867  packer
8  Ines Costa (109)    1,699  packer       laid off, frozen, ends 2028-03-12

By seniority in bread on 2027-01-08
#  Worker               Days  Job          Notes
1  Ana Ruiz (101)      5,754  bun-oven     frozen, ends 2028-01-06
2  Carla Novak (103)   4,722  bread-mixer
3  Femi Adeyemi (106)  2,412  bread-oven

By seniority in buns on 2027-01-08
#  Worker              Days  Job        Notes
1  Ben Okafor (102)   5,597  bun-mixer
2  Elena Rossi (105)  3,577  bun-oven   laid off, frozen, ends 2028-03-02
3  Ana Ruiz (101)       732  bun-oven

By seniority in shipping on 2027-01-08
#  Worker             Days  Job     Notes
1  Dev Patel (104)   4,722  packer
2  Grace Lin (107)   2,867  packer
3  Ines Costa (109)  1,515  packer  laid off, frozen, ends 2028-03-12

Seniority ended
Worker            Notes
Hugo Meyer (108)  declined recall on 2026-09-09
