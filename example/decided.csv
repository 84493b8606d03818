Decision,Name,Card,Other name,Other card,Value,Reason,Contact,Organization,Phone 1,Phone 2,Phone 3,Email 1,Email 2,Address,Other contact,Other organization,Other phone 1,Other phone 2,Other phone 3,Other email 1,Other email 2,Other address
same,Sue Park,example/tom.vcf:17,Sue Hart,example/priya.vcf:20,'+447700900789,own detail,4,,'+447700900789,,,,,,3,,'+447700900789,,,sue.hart@birch.example,,
different,Will Ray,example/tom.vcf:22,Tess Ray,example/priya.vcf:27,'+441134960001,own detail,6,,'+441134960001,,,,,,5,,'+441134960001,,,,,
