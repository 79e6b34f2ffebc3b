{"id":"01a2f127-cbce-7008-b4ff-c0021382e7bc","name":" ","scenario":{"steps":20,"arrivals":{"rate":3.000,"bursts":[]},"stages":[{"name":"store","service_rate":2.000,"capacity":100,"high_watermark":80,"low_watermark":40},{"name":"store ","service_rate":1.000,"capacity":100,"high_watermark":80,"low_watermark":40}]},"runs":[{"id":"01a2f127-cbce-788e-9205-160eff8072af","name":"baseline","status":"finished","scenario":{"steps":20,"arrivals":{"rate":3.000,"bursts":[]},"stages":[{"name":"store","service_rate":2.000,"capacity":100,"high_watermark":80,"low_watermark":40},{"name":"store ","service_rate":1.000,"capacity":100,"high_watermark":80,"low_watermark":40}]},"summary":{"arrived":60,"finished":16,"source":{"final_backlog":0,"peak_backlog":0,"pauses":{"count":0,"steps":0}},"stages":[{"name":"store","peak_depth":22,"mean_depth":12.50,"final_depth":22,"final_in_service":2,"pauses":{"count":0,"steps":0}},{"name":"store ","peak_depth":19,"mean_depth":9.45,"final_depth":19,"final_in_service":1,"pauses":{"count":0,"steps":0}}]},"delays":{"at_source":{"items":60,"mean":0.00,"p50":0,"p95":0,"p99":0,"max":0,"pending":0},"end_to_end":{"items":16,"mean":9.31,"p50":9,"p95":14,"p99":14,"max":14,"pending":44,"oldest_pending":14}},"warnings":[]},{"id":"01a2f127-cbd0-7b37-bbdd-ca72fa687182","name":"a\nb","status":"finished","scenario":{"steps":20,"arrivals":{"rate":3.000,"bursts":[]},"stages":[{"name":"store","service_rate":2.000,"capacity":100,"high_watermark":80,"low_watermark":40},{"name":"store ","service_rate":1.000,"capacity":90,"high_watermark":80,"low_watermark":40}]},"summary":{"arrived":60,"finished":16,"source":{"final_backlog":0,"peak_backlog":0,"pauses":{"count":0,"steps":0}},"stages":[{"name":"store","peak_depth":22,"mean_depth":12.50,"final_depth":22,"final_in_service":2,"pauses":{"count":0,"steps":0}},{"name":"store ","peak_depth":19,"mean_depth":9.45,"final_depth":19,"final_in_service":1,"pauses":{"count":0,"steps":0}}]},"delays":{"at_source":{"items":60,"mean":0.00,"p50":0,"p95":0,"p99":0,"max":0,"pending":0},"end_to_end":{"items":16,"mean":9.31,"p50":9,"p95":14,"p99":14,"max":14,"pending":44,"oldest_pending":14}},"warnings":[]}]}