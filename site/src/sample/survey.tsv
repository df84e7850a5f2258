Site	Room	Street address	Usable cots	Status	Team	Comments
Port Ellis HS	Gym	410 N Bay Rd	410	OK	A	Bleachers no longer retract
Port Ellis H.S. Cafeteria		410 N Bay Rd	190	ok	A	Fixed tables
NATL GUARD ARMORY		15 Depot Street		Sold	A	Self-storage since 2022
Bayview Academy	Multipurpose room	70 Marina Way	280	OK	A	
VFW 4417		264 Gulf Avenue	0	Demolished	A	Empty lot
Tidewater YMCA			260	OK	A	
Pelican Pt Elem		3 Seawall Boulevard		CLOSED	A	Flooded in 2024 and boarded up
Dunmore MS	Gym	88 Schoolhouse Ln	260	OK	B	
Dunmore MS	Cafeteria	88 Schoolhouse Ln	120	OK	B	
Sable Co. Fairgrounds	Exhibit hall	2200 Hwy 9	520	OK	B	Roof leaks at the north end
Whitcombe Elem.		31 Live Oak	210	OK	B	Hallways can’t be used
Grace UMC	Fellowship hall	47 Pecan St	95	OK	B	A third is now a food pantry
Dunmore Grange Hall		420 Old Post Road	~75	OK	B	
Dunmore Public Library	Meeting room	9 Court Square	60	New	B	Has a generator
Magnolia Ridge HS	Main gym	1 Panther Way	380	OK	C	
Magnolia Ridge HS	Cafeteria	1 Panther Way		No access	C	Exams that week
Cypress Gap Comm. Ctr		900 Mill Rd	310	OK	C	New wing opened 2025
Lakeside Sr Center		18 Heron Dr		Not visited	C	Ran out of daylight
Mount Olive AME		77 Freedom Road		closed?	C	Bridge out. A neighbor thinks it shut
1st Baptist		301 Ridge Road	90	OK	C	The one in Cypress Gap
Saint Brigids Hall		5 Convent Road	150	OK	C	
Bayou Clair Rec Center		120 Levee Rd	185	OK	C	Measured at 40 sq ft a cot
Gulf Technical College	Field house	5000 College Dr	340	New	C	Keen to sign up
Dunmore Middle School	Gymnasium	88 Schoolhouse Lane	275	OK	C	Team B may have done this one
