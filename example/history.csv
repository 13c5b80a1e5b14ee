date,worker,event,job,days,name,lot
2009-04-06,101,hire,bread-oven,,Ana Ruiz,1
2011-09-12,102,hire,bun-mixer,,Ben Okafor,1
2014-02-03,103,hire,bread-mixer,,Carla Novak,2
2014-02-03,104,hire,packer,,Dev Patel,1
2016-05-16,105,hire,bun-oven,,Elena Rossi,1
2017-01-09,105,qualify,packer,,,
2018-08-20,106,hire,packer,,Femi Adeyemi,1
2019-03-04,107,hire,packer,,Grace Lin,1
2020-06-01,106,qualify,bread-oven,,,
2020-06-01,106,transfer,bread-oven,,,
2021-10-11,108,hire,packer,,Hugo Meyer,1
2022-01-17,109,hire,packer,,Ines Costa,1
2025-01-06,101,qualify,bun-oven,,,
2025-01-06,101,transfer,bun-oven,,,
2026-03-02,105,layoff,,,,
2026-03-02,108,layoff,,,,
2026-03-02,109,layoff,,,,
2026-06-15,108,decline,packer,10,,
2026-06-16,109,accept,packer,10,,
2026-06-26,109,layoff,,,,
2026-09-08,105,decline,packer,,,
2026-09-09,108,decline,packer,,,
