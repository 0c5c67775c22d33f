{"family":{"people":[{"id":0,"name":"Priya Rao","parents":[5,6],"household":2,"groups":[],"is_tree_only":false},{"id":1,"name":"Theo Marsh","parents":[24,25],"household":2,"groups":[],"is_tree_only":false},{"id":2,"name":"Dev Rao","parents":[],"household":4,"groups":[],"is_tree_only":true},{"id":3,"name":"Kamala Rao","age":86,"parents":[],"household":6,"groups":[],"is_tree_only":false},{"id":4,"name":"Leela Nair","age":83,"parents":[],"household":8,"groups":[],"is_tree_only":false},{"id":5,"name":"Raj Rao","parents":[2,3],"household":6,"groups":[],"is_tree_only":false},{"id":6,"name":"Meena Rao","parents":[4],"household":6,"groups":[],"is_tree_only":false},{"id":7,"name":"Arjun Rao","parents":[5,6],"household":10,"groups":[],"is_tree_only":false},{"id":8,"name":"Chloe Rao","parents":[],"household":10,"groups":[],"is_tree_only":false},{"id":9,"name":"Zoe Rao","age":7,"parents":[7,8],"household":10,"groups":[],"is_tree_only":false},{"id":10,"name":"Kai Rao","age":3,"parents":[7,8],"household":10,"groups":[],"is_tree_only":false},{"id":11,"name":"Sunil Rao","parents":[2,3],"household":12,"groups":[],"is_tree_only":false},{"id":12,"name":"Anita Rao","parents":[],"household":12,"groups":[],"is_tree_only":false},{"id":13,"name":"Nikhil Rao","parents":[11,12],"household":14,"groups":[],"is_tree_only":false},{"id":14,"name":"Jess Rao","parents":[],"household":14,"groups":[],"is_tree_only":false},{"id":15,"name":"Mila Rao","age":4,"parents":[13,14],"household":14,"groups":[],"is_tree_only":false},{"id":16,"name":"Tara Rao","parents":[11,12],"household":16,"groups":[],"is_tree_only":false},{"id":17,"name":"Rex Dalton","parents":[],"household":16,"groups":[],"is_tree_only":false},{"id":18,"name":"Usha Cole","parents":[4],"household":18,"groups":[],"is_tree_only":false},{"id":19,"name":"Martin Cole","parents":[],"household":18,"groups":[],"is_tree_only":false},{"id":20,"name":"Isha Cole","age":15,"parents":[18,19],"household":18,"groups":[],"is_tree_only":false},{"id":21,"name":"Rohan Cole","age":10,"parents":[18,19],"household":18,"groups":[],"is_tree_only":false},{"id":22,"name":"Walter Marsh","parents":[],"household":20,"groups":[],"is_tree_only":false},{"id":23,"name":"June Marsh","parents":[],"household":20,"groups":[],"is_tree_only":false},{"id":24,"name":"Peter Marsh","parents":[22,23],"household":22,"groups":[],"is_tree_only":false},{"id":25,"name":"Helen Marsh","parents":[],"household":22,"groups":[],"is_tree_only":false},{"id":26,"name":"Alice Marsh","parents":[24,25],"household":24,"groups":[],"is_tree_only":false},{"id":27,"name":"Sam Okoye","parents":[],"household":24,"groups":[],"is_tree_only":false},{"id":28,"name":"Finn Okoye","age":5,"parents":[26,27],"household":24,"groups":[],"is_tree_only":false},{"id":29,"name":"Ben Marsh","age":19,"parents":[24,25],"household":22,"groups":[],"is_tree_only":false},{"id":30,"name":"Ruth Doyle","parents":[22,23],"household":26,"groups":[],"is_tree_only":false},{"id":31,"name":"Colin Doyle","parents":[],"household":26,"groups":[],"is_tree_only":false},{"id":32,"name":"Owen Doyle","parents":[30,31],"household":28,"groups":[],"is_tree_only":false},{"id":33,"name":"Marco Doyle","parents":[],"household":28,"groups":[],"is_tree_only":false},{"id":34,"name":"Lucas Doyle","age":13,"parents":[32,33],"household":28,"groups":[],"is_tree_only":false},{"id":35,"name":"Poppy Doyle","age":9,"parents":[32,33],"household":28,"groups":[],"is_tree_only":false},{"id":36,"name":"Freya Doyle","parents":[30,31],"household":30,"groups":["Choir"],"is_tree_only":false},{"id":37,"name":"Nora Kim","parents":[],"household":32,"groups":["University"],"is_tree_only":false},{"id":38,"name":"Eli Stern","parents":[],"household":32,"groups":[],"is_tree_only":false},{"id":39,"name":"Dan Okafor","parents":[],"household":34,"groups":["University","Choir"],"is_tree_only":false},{"id":40,"name":"Sofia Reyes","parents":[],"household":34,"groups":["University"],"is_tree_only":false},{"id":41,"name":"Wendy Adams","parents":[],"household":36,"groups":["Choir"],"is_tree_only":false},{"id":42,"name":"Grace Liu","parents":[],"household":38,"groups":["Work"],"is_tree_only":false},{"id":43,"name":"Hugo Brandt","parents":[],"household":38,"groups":[],"is_tree_only":false}],"couples":{"partners":[[0,1],[1,0],[3,2],[2,3],[6,5],[5,6],[8,7],[7,8],[12,11],[11,12],[14,13],[13,14],[17,16],[16,17],[19,18],[18,19],[23,22],[22,23],[25,24],[24,25],[27,26],[26,27],[31,30],[30,31],[33,32],[32,33],[38,37],[37,38],[43,42],[42,43]]},"next_id":44},"occasions":[{"id":1,"notice":{"name":"Welcome dinner","date":"2027-06-11","starts":"19:00:00","place":"The Boathouse"},"capacity":20,"clauses":[{"id":1,"effect":"invite","circle":"close_family","reach":"household","ages":"all_ages","age_limit":12}],"choices":[]},{"id":2,"notice":{"name":"Ceremony","date":"2027-06-12","starts":"14:00:00","place":"The Walled Garden"},"capacity":60,"clauses":[{"id":1,"effect":"invite","circle":"all_relatives","reach":"household","ages":"all_ages","age_limit":12},{"id":2,"effect":"invite","circle":"all_friends","reach":"partner","ages":"all_ages","age_limit":12}],"choices":[]},{"id":3,"notice":{"name":"Reception","date":"2027-06-12","starts":"18:00:00","place":"The Orangery"},"capacity":36,"clauses":[{"id":1,"effect":"invite","circle":"close_family","reach":"household","ages":"all_ages","age_limit":12},{"id":2,"effect":"invite","circle":{"relatives":"aunt_or_uncle"},"reach":"partner","ages":"all_ages","age_limit":12},{"id":3,"effect":"invite","circle":{"relatives":"first_cousin"},"reach":"household","ages":"at_least","age_limit":12},{"id":4,"effect":"invite","circle":{"group":"University"},"reach":"partner","ages":"all_ages","age_limit":12}],"choices":[[17,"exclude"]]},{"id":4,"notice":{"name":"Farewell brunch","date":"2027-06-13","starts":"11:00:00","place":"Raj and Meena’s garden"},"capacity":20,"clauses":[{"id":1,"effect":"invite","circle":"close_family","reach":"household","ages":"all_ages","age_limit":12},{"id":2,"effect":"invite","circle":{"group":"University"},"reach":"partner","ages":"all_ages","age_limit":12}],"choices":[]}],"is_sample":true}