Facility,Address,Town,Capacity,Notes
Port Ellis High School,410 North Bay Road,Port Ellis,900,Primary hub
Sable County Fairgrounds - Exhibit Hall,2200 Highway 9,Dunmore,600,
Sable County Fairgrounds - Livestock Pavilion,2200 Highway 9,Dunmore,250,Pets allowed
Dunmore Middle School,88 Schoolhouse Lane,Dunmore,450,
National Guard Armory,15 DEPOT ST,PORT ELLIS,500,Agreement signed 2004
Whitcomb Elementary,31 Live Oak Ave.,Dunmore,300,
First Baptist Church,12 Church Street,Port Ellis,180,Pastor has the key
Ellis Consolidated School,410 N. Bay Rd,Pt Ellis,750,Carried over from the 1998 plan
St. Brigid's Parish Hall,5 Convent Rd,Bayou Clair,150,
Cypress Gap Community Center,900 Mill Road,Cypress Gap,220,
Bayview Academy,70 Marina Way,Port Ellis,320,"Added 2019, formerly Dock Street School"
VFW Post 4417,264 Gulf Ave,Port Ellis,120,
Lakeside Senior Center,18 Heron Drive,Cypress Gap,approx. 100,Medical needs only
Magnolia Ridge High School,1 Panther Way,Cypress Gap,700,Generator
Dock Street School,70 Dock St,Port Ellis,320,
Grace United Methodist Church,47 Pecan Street,Dunmore,140,
Pelican Point Elementary School,3 Seawall Blvd,Pelican Point,350,
Tidewater YMCA,615 Commerce St,Port Ellis,260,
Odd Fellows Hall,,Bayou Clair,80,Call Earl first
Bayou Clair Recreation Center,120 Levee Road,Bayou Clair,240,
Bayou Clair Rec Ctr,120 Levee Rd.,Bayou Clair,240,From the Parks Dept. list
Mt. Olive AME Church,77 Freedom Rd,Cypress Gap,110,
Dunmore Grange,402 Old Post Rd,Dunmore,90,
TOTAL,,,"7,370",
