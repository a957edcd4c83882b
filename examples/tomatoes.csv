lot,season,seed parent,pollen parent,note
Brandywine,,,,"heirloom, the flavor to keep"
Sungold,,,,
Wild currant,2016,,,resists late blight
Dwarf Stone,2018,,,from a seed swap
17-01,2017 summer,Brandywine,Wild currant,F1
18-04,2018 summer,17-01,Brandywine,
18-09,2018 summer,Dwarf Stone,Sungold,F1
19-02,2019 summer,18-04,Brandywine,
19-05,2019 summer,18-09,self,
19-11,2019 summer,Sungold,OP,not kept
20-03,2020 summer,19-02,Brandywine,"large fruit, clean leaves in a wet year"
20-06,2020 summer,19-05,self,dwarf and orange
20-21,2020 winter,20-06,self,greenhouse
21-01,2021 summer,20-03,self,
21-07,2021 summer,20-21,self,
21-12,2021 summer,20-06,?,bag blew off; very early
22-02,2022 summer,21-01,self,blight resistance fixed
22-08,2022 summer,21-07,self,
23-01,2023 summer,22-02,22-08,
23-15,2023 winter,23-01,21-12,greenhouse
24-03,2024 summer,23-15,self,
24-20,2024 winter,24-03,self,
25-02,2025 summer,24-20,self,
Amber Dwarf,2026 summer,25-02,self,ready for trials
