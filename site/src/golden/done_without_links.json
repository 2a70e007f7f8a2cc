{"runs":[
{"name":"Dark matter collapse","hours":96.00,"readings":[{"name":"box_size","value":"25","hour":0.00},{"name":"softening","value":"0.5","hour":0.00}],"states":[{"name":"z20","hour":32.00},{"name":"z12","hour":64.00},{"name":"z9","hour":96.00}]},
{"name":"Core zoom","hours":78.00,"resumed_from":{"run":"Dark matter collapse","state":"z12"},"readings":[{"name":"softening","value":"0.1","hour":0.00}],"states":[]},
{"name":"Gas and first stars","hours":120.00,"resumed_from":{"run":"Dark matter collapse","state":"z9"},"readings":[{"name":"softening","value":"0.5","hour":0.00},{"name":"cooling_table","value":"CLOUDY-17","hour":0.00},{"name":"supernova_energy","value":"1e50","hour":72.00}],"states":[{"name":"z7","hour":30.00},{"name":"z6","hour":60.00},{"name":"z5","hour":90.00},{"name":"z4","hour":120.00}]},
{"name":"Fiducial","hours":84.00,"resumed_from":{"run":"Gas and first stars","state":"z4"},"readings":[{"name":"supernova_energy","value":"1e50","hour":0.00},{"name":"uv_background","value":"HM12","hour":0.00}],"states":[{"name":"z2","hour":36.00},{"name":"z1","hour":60.00}]},
{"name":"Strong UV","hours":72.00,"resumed_from":{"run":"Gas and first stars","state":"z4"},"readings":[{"name":"uv_background","value":"FG20","hour":0.00}],"states":[{"name":"z2","hour":36.00}]},
{"name":"Tracer test","hours":40.00,"resumed_from":{"run":"Gas and first stars","state":"z5"},"readings":[{"name":"tracers_per_cell","value":"8","hour":0.00}],"states":[]},
{"name":"No feedback","hours":110.00,"resumed_from":{"run":"Gas and first stars","state":"z6"},"readings":[{"name":"supernova_energy","value":"0","hour":12.00},{"name":"uv_background","value":"HM12","hour":0.00}],"states":[{"name":"z4","hour":50.00}]},
{"name":"Gas and first stars (redo)","hours":60.00,"resumed_from":{"run":"Gas and first stars","state":"z6"},"readings":[{"name":"softening","value":"0.5","hour":0.00},{"name":"cooling_table","value":"CLOUDY-17","hour":0.00},{"name":"supernova_energy","value":"1e51","hour":12.00}],"states":[{"name":"z5","hour":30.00},{"name":"z4","hour":60.00}]},
{"name":"Fiducial (redo)","hours":84.00,"resumed_from":{"run":"Gas and first stars (redo)","state":"z4"},"readings":[{"name":"supernova_energy","value":"1e51","hour":0.00},{"name":"uv_background","value":"HM12","hour":0.00}],"states":[{"name":"z2","hour":36.00},{"name":"z1","hour":60.00}]},
{"name":"Strong UV (redo)","hours":72.00,"resumed_from":{"run":"Gas and first stars (redo)","state":"z4"},"readings":[{"name":"uv_background","value":"FG20","hour":0.00}],"states":[{"name":"z2","hour":36.00}]}],"figures":[
{"name":"Fig. 1 Halo growth","sources":[{"run":"Dark matter collapse"}],"settings":[],"meant":[],"varies":[],"is_skipped":false},
{"name":"Fig. 2 Gas before stars","sources":[{"run":"Gas and first stars","state":"z6"}],"settings":[],"meant":[],"varies":[],"is_skipped":false},
{"name":"Fig. 3 Star formation","sources":[{"run":"Fiducial (redo)"}],"settings":[{"name":"bin_width","value":"50"}],"meant":[],"varies":[],"is_skipped":false},
{"name":"Fig. 4 UV heating","sources":[{"run":"Fiducial (redo)"},{"run":"Strong UV (redo)"}],"settings":[],"meant":[{"name":"uv_background","value":"HM12"},{"name":"uv_background","value":"FG20"}],"varies":[],"is_skipped":false},
{"name":"Fig. 5 Feedback on/off","sources":[{"run":"Fiducial (redo)","state":"z1"},{"run":"No feedback"}],"settings":[],"meant":[{"name":"supernova_energy","value":"1e50"},{"name":"supernova_energy","value":"0"}],"varies":[],"is_skipped":false},
{"name":"Fig. 6 Core density","sources":[{"run":"Core zoom"}],"settings":[],"meant":[],"varies":[],"is_skipped":false}],"corrections":[
{"setting":"supernova_energy","wrong":"1e50","right":"1e51"}]}
