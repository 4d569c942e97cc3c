{"scheme":{"chosen":[]},"stations":[[1,{"name":"Borivali","spot":{"x":185,"y":55},"mark":"BO"}],[2,{"name":"Goregaon","spot":{"x":190,"y":145},"mark":"GO"}],[3,{"name":"Andheri","spot":{"x":185,"y":240},"mark":"AN"}],[4,{"name":"Bandra","spot":{"x":175,"y":350},"mark":"BA"}],[5,{"name":"Thane","spot":{"x":440,"y":95},"mark":"TH"}],[6,{"name":"Ghatkopar","spot":{"x":380,"y":200},"mark":"GH"}],[7,{"name":"Kurla","spot":{"x":325,"y":285},"mark":"KU"}],[8,{"name":"Chembur","spot":{"x":385,"y":385},"mark":"CM"}],[9,{"name":"Dadar","spot":{"x":265,"y":440},"mark":"DA"}],[10,{"name":"Lower Parel","spot":{"x":160,"y":540},"mark":"LP"}],[11,{"name":"Churchgate","spot":{"x":160,"y":675},"mark":"CG"}],[12,{"name":"Fort","spot":{"x":272,"y":615},"mark":"VT"}]],"carriers":[[13,{"name":"Vitthal Sawant","limit":45,"is_away":false}],[15,{"name":"Kisan Pingle","limit":45,"is_away":false}],[17,{"name":"Namdev Karvande","limit":15,"is_away":false}],[19,{"name":"Ankush Bacche","limit":20,"is_away":false}],[21,{"name":"Dnyaneshwar Kanse","limit":45,"is_away":false}],[23,{"name":"Shankar Muke","limit":30,"is_away":false}],[25,{"name":"Ganpat Medge","limit":10,"is_away":false}],[33,{"name":"Sopan Mare","limit":12,"is_away":false}],[38,{"name":"Rohidas Shinde","limit":12,"is_away":false}],[43,{"name":"Eknath Gade","limit":12,"is_away":false}],[47,{"name":"Pandurang Jadhav","limit":12,"is_away":false}],[52,{"name":"Bhau Talekar","limit":12,"is_away":false}],[60,{"name":"Tukaram Gore","limit":20,"is_away":false}],[65,{"name":"Baban Kadam","limit":15,"is_away":false}],[69,{"name":"Maruti Dhumal","limit":20,"is_away":false}],[74,{"name":"Sakharam Pawar","limit":15,"is_away":false}],[78,{"name":"Yamaji Ghule","limit":15,"is_away":false}],[144,{"name":"Raghu Thorat","limit":12,"is_away":false}]],"rounds":[[26,{"name":"Versova","side":"home","station":3,"crew":{"out":25,"back":25},"mark":"A"}],[34,{"name":"Marol","side":"home","station":3,"crew":{"out":33,"back":33},"mark":"B"}],[39,{"name":"Eksar Road","side":"home","station":1,"crew":{"out":38,"back":38},"mark":"A"}],[44,{"name":"Aarey Road","side":"home","station":2,"crew":{"out":43,"back":43},"mark":"A"}],[48,{"name":"Naupada","side":"home","station":5,"crew":{"out":47,"back":47},"mark":"A"}],[53,{"name":"Pant Nagar","side":"home","station":6,"crew":{"out":52,"back":52},"mark":"A"}],[57,{"name":"Diamond Garden","side":"home","station":8,"crew":{"out":17,"back":17},"mark":"A"}],[61,{"name":"Nariman Point","side":"office","station":11,"crew":{"out":60,"back":60},"mark":"1"}],[66,{"name":"Marine Lines","side":"office","station":11,"crew":{"out":65,"back":65},"mark":"2"}],[70,{"name":"Ballard Estate","side":"office","station":12,"crew":{"out":69,"back":69},"mark":"1"}],[75,{"name":"Mill Lands","side":"office","station":10,"crew":{"out":74,"back":74},"mark":"1"}],[79,{"name":"Kalanagar","side":"office","station":4,"crew":{"out":78,"back":78},"mark":"1"}]],"trains":[[14,{"name":"Western slow","calls":[1,2,3,4,9],"crew":{"out":13,"back":13}}],[16,{"name":"Central slow","calls":[5,6,7,9],"crew":{"out":15,"back":15}}],[18,{"name":"Chembur shuttle","calls":[8,7],"crew":{"out":17,"back":17}}],[20,{"name":"Bandra link","calls":[7,4],"crew":{"out":19,"back":19}}],[22,{"name":"Churchgate local","calls":[9,10,11],"crew":{"out":21,"back":21}}],[24,{"name":"Fort local","calls":[9,12],"crew":{"out":23,"back":23}}]],"doors":[[27,{"name":"Sea Breeze","side":"home","round":26,"mark":"1"}],[28,{"name":"Shanti Niwas","side":"home","round":26,"mark":"2"}],[29,{"name":"Gokul Dham","side":"home","round":26,"mark":"3"}],[30,{"name":"Sagar Darshan","side":"home","round":26,"mark":"4"}],[31,{"name":"Palm Court","side":"home","round":26,"mark":"5"}],[32,{"name":"Yari Kunj","side":"home","round":26,"mark":"6"}],[35,{"name":"Sai Krupa","side":"home","round":34,"mark":"1"}],[36,{"name":"Lok Bharati","side":"home","round":34,"mark":"2"}],[37,{"name":"Vijay Nagar","side":"home","round":34,"mark":"3"}],[40,{"name":"Yogi Nagar","side":"home","round":39,"mark":"1"}],[41,{"name":"Tulsi Baug","side":"home","round":39,"mark":"2"}],[42,{"name":"Anand Bhavan","side":"home","round":39,"mark":"3"}],[45,{"name":"Mogra Villa","side":"home","round":44,"mark":"1"}],[46,{"name":"Gulmohar","side":"home","round":44,"mark":"2"}],[49,{"name":"Ram Kutir","side":"home","round":48,"mark":"1"}],[50,{"name":"Talao View","side":"home","round":48,"mark":"2"}],[51,{"name":"Parijat","side":"home","round":48,"mark":"3"}],[54,{"name":"Neelkanth","side":"home","round":53,"mark":"1"}],[55,{"name":"Garodia House","side":"home","round":53,"mark":"2"}],[56,{"name":"Kailash","side":"home","round":53,"mark":"3"}],[58,{"name":"Swastik Park","side":"home","round":57,"mark":"1"}],[59,{"name":"Basant Vihar","side":"home","round":57,"mark":"2"}],[62,{"name":"Express Towers","side":"office","round":61,"mark":"ET"}],[63,{"name":"Mittal Court","side":"office","round":61,"mark":"MC"}],[64,{"name":"Free Press House","side":"office","round":61,"mark":"FP"}],[67,{"name":"Aayakar Bhavan","side":"office","round":66,"mark":"AB"}],[68,{"name":"Liberty Chambers","side":"office","round":66,"mark":"LC"}],[71,{"name":"Port House","side":"office","round":70,"mark":"PH"}],[72,{"name":"Bombay House","side":"office","round":70,"mark":"BH"}],[73,{"name":"Stock Exchange","side":"office","round":70,"mark":"SE"}],[76,{"name":"Kamala Mills","side":"office","round":75,"mark":"KM"}],[77,{"name":"Peninsula Park","side":"office","round":75,"mark":"PP"}],[80,{"name":"Diamond Bourse","side":"office","round":79,"mark":"DB"}],[81,{"name":"Trade Centre","side":"office","round":79,"mark":"TC"}],[142,{"name":"Juhu Tara Court","side":"home","mark":"1"}]],"customers":[[82,{"name":"Asha Joshi","home":27,"office":62,"tin":"1","is_paused":false,"painted":{"home":{"station":"AN","round":"A","door":"1"},"office":{"station":"CG","round":"1","door":"ET"},"tin":"1"}}],[83,{"name":"Rohan Shah","home":28,"office":71,"tin":"1","is_paused":false,"painted":{"home":{"station":"AN","round":"A","door":"2"},"office":{"station":"VT","round":"1","door":"PH"},"tin":"1"}}],[84,{"name":"Meera Kulkarni","home":29,"office":80,"tin":"1","is_paused":false,"painted":{"home":{"station":"AN","round":"A","door":"3"},"office":{"station":"BA","round":"1","door":"DB"},"tin":"1"}}],[85,{"name":"Imran Shaikh","home":30,"office":67,"tin":"1","is_paused":false,"painted":{"home":{"station":"AN","round":"A","door":"4"},"office":{"station":"CG","round":"2","door":"AB"},"tin":"1"}}],[86,{"name":"Priya Iyer","home":31,"office":76,"tin":"1","is_paused":false,"painted":{"home":{"station":"AN","round":"A","door":"5"},"office":{"station":"LP","round":"1","door":"KM"},"tin":"1"}}],[87,{"name":"Cyrus Mistry","home":32,"office":63,"tin":"1","is_paused":false,"painted":{"home":{"station":"AN","round":"A","door":"6"},"office":{"station":"CG","round":"1","door":"MC"},"tin":"1"}}],[88,{"name":"Kavita Patil","home":35,"office":72,"tin":"1","is_paused":false,"painted":{"home":{"station":"AN","round":"B","door":"1"},"office":{"station":"VT","round":"1","door":"BH"},"tin":"1"}}],[89,{"name":"Nikhil Desai","home":41,"office":81,"tin":"1","is_paused":false,"painted":{"home":{"station":"AN","round":"B","door":"2"},"office":{"station":"BA","round":"1","door":"TC"},"tin":"1"}}],[90,{"name":"Farah Fernandes","home":37,"office":68,"tin":"1","is_paused":false,"painted":{"home":{"station":"AN","round":"B","door":"3"},"office":{"station":"CG","round":"2","door":"LC"},"tin":"1"}}],[91,{"name":"Anil Nair","home":40,"office":77,"tin":"1","is_paused":false,"painted":{"home":{"station":"BO","round":"A","door":"1"},"office":{"station":"LP","round":"1","door":"PP"},"tin":"1"}}],[92,{"name":"Leena Mehta","home":41,"office":64,"tin":"1","is_paused":false,"painted":{"home":{"station":"BO","round":"A","door":"2"},"office":{"station":"CG","round":"1","door":"FP"},"tin":"1"}}],[93,{"name":"Joseph Rao","home":42,"office":73,"tin":"1","is_paused":false,"painted":{"home":{"station":"BO","round":"A","door":"3"},"office":{"station":"VT","round":"1","door":"SE"},"tin":"1"}}],[94,{"name":"Sunita Naik","home":45,"office":62,"tin":"2","is_paused":false,"painted":{"home":{"station":"GO","round":"A","door":"1"},"office":{"station":"CG","round":"1","door":"ET"},"tin":"2"}}],[95,{"name":"Harpreet Joshi","home":46,"office":71,"tin":"2","is_paused":true,"painted":{"home":{"station":"GO","round":"A","door":"2"},"office":{"station":"VT","round":"1","door":"PH"},"tin":"2"}}],[96,{"name":"Vikram Shah","home":49,"office":80,"tin":"2","is_paused":false,"painted":{"home":{"station":"TH","round":"A","door":"1"},"office":{"station":"BA","round":"1","door":"DB"},"tin":"2"}}],[97,{"name":"Zoya Kulkarni","home":50,"office":67,"tin":"2","is_paused":false,"painted":{"home":{"station":"TH","round":"A","door":"2"},"office":{"station":"CG","round":"2","door":"AB"},"tin":"2"}}],[98,{"name":"Tejas Shaikh","home":51,"office":76,"tin":"2","is_paused":false,"painted":{"home":{"station":"TH","round":"A","door":"3"},"office":{"station":"LP","round":"1","door":"KM"},"tin":"2"}}],[99,{"name":"Gauri Iyer","home":54,"office":63,"tin":"2","is_paused":false,"painted":{"home":{"station":"GH","round":"A","door":"1"},"office":{"station":"CG","round":"1","door":"MC"},"tin":"2"}}],[100,{"name":"Sameer Mistry","home":55,"office":72,"tin":"2","is_paused":false,"painted":{"home":{"station":"GH","round":"A","door":"2"},"office":{"station":"VT","round":"1","door":"BH"},"tin":"2"}}],[101,{"name":"Nisha Patil","home":56,"office":81,"tin":"2","is_paused":false,"painted":{"home":{"station":"GH","round":"A","door":"3"},"office":{"station":"BA","round":"1","door":"TC"},"tin":"2"}}],[102,{"name":"Omkar Desai","home":58,"office":63,"tin":"6","is_paused":false,"painted":{"home":{"station":"CM","round":"A","door":"1"},"office":{"station":"CG","round":"2","door":"LC"},"tin":"2"}}],[103,{"name":"Rukhsana Fernandes","home":59,"office":77,"tin":"2","is_paused":false,"painted":{"home":{"station":"CM","round":"A","door":"2"},"office":{"station":"LP","round":"1","door":"PP"},"tin":"2"}}],[104,{"name":"Parth Nair","home":27,"office":64,"tin":"2","is_paused":false,"painted":{"home":{"station":"AN","round":"A","door":"1"},"office":{"station":"CG","round":"1","door":"FP"},"tin":"2"}}],[105,{"name":"Delna Mehta","home":28,"office":73,"tin":"2","is_paused":false,"painted":{"home":{"station":"AN","round":"A","door":"2"},"office":{"station":"VT","round":"1","door":"SE"},"tin":"2"}}],[106,{"name":"Mahesh Rao","home":29,"office":62,"tin":"3","is_paused":false,"painted":{"home":{"station":"AN","round":"A","door":"3"},"office":{"station":"CG","round":"1","door":"ET"},"tin":"3"}}],[107,{"name":"Ira Naik","home":30,"office":71,"tin":"3","is_paused":false,"painted":{"home":{"station":"AN","round":"A","door":"4"},"office":{"station":"VT","round":"1","door":"PH"},"tin":"3"}}],[108,{"name":"Yusuf Joshi","home":31,"office":80,"tin":"3","is_paused":false,"painted":{"home":{"station":"AN","round":"A","door":"5"},"office":{"station":"BA","round":"1","door":"DB"},"tin":"3"}}],[109,{"name":"Smita Shah","home":32,"office":67,"tin":"3","is_paused":false,"painted":{"home":{"station":"AN","round":"A","door":"6"},"office":{"station":"CG","round":"2","door":"AB"},"tin":"3"}}],[110,{"name":"Dinesh Kulkarni","home":35,"office":76,"tin":"3","is_paused":false,"painted":{"home":{"station":"AN","round":"B","door":"1"},"office":{"station":"LP","round":"1","door":"KM"},"tin":"3"}}],[111,{"name":"Rhea Shaikh","home":36,"office":63,"tin":"3","is_paused":true,"painted":{"home":{"station":"AN","round":"B","door":"2"},"office":{"station":"CG","round":"1","door":"MC"},"tin":"3"}}],[112,{"name":"Arjun Iyer","home":37,"office":72,"tin":"3","is_paused":false,"painted":{"home":{"station":"AN","round":"B","door":"3"},"office":{"station":"VT","round":"1","door":"BH"},"tin":"3"}}],[113,{"name":"Asha Mistry","home":40,"office":81,"tin":"3","is_paused":false,"painted":{"home":{"station":"BO","round":"A","door":"1"},"office":{"station":"BA","round":"1","door":"TC"},"tin":"3"}}],[114,{"name":"Rohan Patil","home":41,"office":68,"tin":"3","is_paused":false,"painted":{"home":{"station":"BO","round":"A","door":"2"},"office":{"station":"CG","round":"2","door":"LC"},"tin":"3"}}],[115,{"name":"Meera Desai","home":42,"office":77,"tin":"3","is_paused":false,"painted":{"home":{"station":"BO","round":"A","door":"3"},"office":{"station":"LP","round":"1","door":"PP"},"tin":"3"}}],[116,{"name":"Imran Fernandes","home":45,"office":64,"tin":"3","is_paused":false,"painted":{"home":{"station":"GO","round":"A","door":"1"},"office":{"station":"CG","round":"1","door":"FP"},"tin":"3"}}],[117,{"name":"Priya Nair","home":46,"office":73,"tin":"3","is_paused":false,"painted":{"home":{"station":"GO","round":"A","door":"2"},"office":{"station":"VT","round":"1","door":"SE"},"tin":"3"}}],[118,{"name":"Cyrus Mehta","home":49,"office":62,"tin":"4","is_paused":false,"painted":{"home":{"station":"TH","round":"A","door":"1"},"office":{"station":"CG","round":"1","door":"ET"},"tin":"4"}}],[119,{"name":"Kavita Rao","home":50,"office":71,"tin":"4","is_paused":false,"painted":{"home":{"station":"TH","round":"A","door":"2"},"office":{"station":"VT","round":"1","door":"PH"},"tin":"4"}}],[120,{"name":"Nikhil Naik","home":51,"office":80,"tin":"4","is_paused":false,"painted":{"home":{"station":"TH","round":"A","door":"3"},"office":{"station":"BA","round":"1","door":"DB"},"tin":"4"}}],[121,{"name":"Farah Joshi","home":54,"office":67,"tin":"4","is_paused":false,"painted":{"home":{"station":"GH","round":"A","door":"1"},"office":{"station":"CG","round":"2","door":"AB"},"tin":"4"}}],[122,{"name":"Anil Shah","home":55,"office":76,"tin":"4","is_paused":false,"painted":{"home":{"station":"GH","round":"A","door":"2"},"office":{"station":"LP","round":"1","door":"KM"},"tin":"4"}}],[123,{"name":"Leena Kulkarni","home":56,"office":63,"tin":"4","is_paused":false,"painted":{"home":{"station":"GH","round":"A","door":"3"},"office":{"station":"CG","round":"1","door":"MC"},"tin":"4"}}],[124,{"name":"Joseph Shaikh","home":58,"office":72,"tin":"4","is_paused":false,"painted":{"home":{"station":"CM","round":"A","door":"1"},"office":{"station":"VT","round":"1","door":"BH"},"tin":"4"}}],[125,{"name":"Sunita Iyer","home":59,"office":81,"tin":"4","is_paused":false,"painted":{"home":{"station":"CM","round":"A","door":"2"},"office":{"station":"BA","round":"1","door":"TC"},"tin":"4"}}],[126,{"name":"Harpreet Mistry","home":27,"office":68,"tin":"4","is_paused":false,"painted":{"home":{"station":"AN","round":"A","door":"1"},"office":{"station":"CG","round":"2","door":"LC"},"tin":"4"}}],[127,{"name":"Vikram Patil","home":28,"office":77,"tin":"4","is_paused":true,"painted":{"home":{"station":"AN","round":"A","door":"2"},"office":{"station":"LP","round":"1","door":"PP"},"tin":"4"}}],[128,{"name":"Zoya Desai","home":29,"office":64,"tin":"4","is_paused":false,"painted":{"home":{"station":"AN","round":"A","door":"3"},"office":{"station":"CG","round":"1","door":"FP"},"tin":"4"}}],[129,{"name":"Tejas Fernandes","home":30,"office":73,"tin":"4","is_paused":false,"painted":{"home":{"station":"AN","round":"A","door":"4"},"office":{"station":"VT","round":"1","door":"SE"},"tin":"4"}}],[130,{"name":"Gauri Nair","home":31,"office":62,"tin":"5","is_paused":false,"painted":{"home":{"station":"AN","round":"A","door":"5"},"office":{"station":"CG","round":"1","door":"ET"},"tin":"5"}}],[131,{"name":"Sameer Mehta","home":32,"office":71,"tin":"5","is_paused":false,"painted":{"home":{"station":"AN","round":"A","door":"6"},"office":{"station":"VT","round":"1","door":"PH"},"tin":"5"}}],[132,{"name":"Nisha Rao","home":35,"office":80,"tin":"5","is_paused":false,"painted":{"home":{"station":"AN","round":"B","door":"1"},"office":{"station":"BA","round":"1","door":"DB"},"tin":"5"}}],[133,{"name":"Omkar Naik","home":36,"office":67,"tin":"5","is_paused":false,"painted":{"home":{"station":"AN","round":"B","door":"2"},"office":{"station":"CG","round":"2","door":"AB"},"tin":"5"}}],[134,{"name":"Rukhsana Joshi","home":37,"office":76,"tin":"5","is_paused":false,"painted":{"home":{"station":"AN","round":"B","door":"3"},"office":{"station":"LP","round":"1","door":"KM"},"tin":"5"}}],[135,{"name":"Parth Shah","home":40,"office":63,"tin":"5","is_paused":false,"painted":{"home":{"station":"BO","round":"A","door":"1"},"office":{"station":"CG","round":"1","door":"MC"},"tin":"5"}}],[136,{"name":"Delna Kulkarni","home":41,"office":72,"tin":"5","is_paused":false,"painted":{"home":{"station":"BO","round":"A","door":"2"},"office":{"station":"VT","round":"1","door":"BH"},"tin":"5"}}],[137,{"name":"Mahesh Shaikh","home":42,"office":81,"tin":"5","is_paused":false,"painted":{"home":{"station":"BO","round":"A","door":"3"},"office":{"station":"BA","round":"1","door":"TC"},"tin":"5"}}],[138,{"name":"Ira Iyer","home":45,"office":68,"tin":"5","is_paused":false,"painted":{"home":{"station":"GO","round":"A","door":"1"},"office":{"station":"CG","round":"2","door":"LC"},"tin":"5"}}],[139,{"name":"Yusuf Mistry","home":46,"office":77,"tin":"5","is_paused":false,"painted":{"home":{"station":"GO","round":"A","door":"2"},"office":{"station":"LP","round":"1","door":"PP"},"tin":"5"}}],[140,{"name":"Smita Patil","home":49,"office":64,"tin":"5","is_paused":false,"painted":{"home":{"station":"TH","round":"A","door":"1"},"office":{"station":"CG","round":"1","door":"FP"},"tin":"5"}}],[141,{"name":"Dinesh Desai","home":50,"office":73,"tin":"5","is_paused":false,"painted":{"home":{"station":"TH","round":"A","door":"2"},"office":{"station":"VT","round":"1","door":"SE"},"tin":"5"}}],[143,{"name":"Devika Sen","home":142,"office":62,"tin":"6","is_paused":false}]],"next_id":145}
