{"id":"01a2f077-e6ec-7a95-ad00-f787ca2e6e5d","name":"baseline","status":"finished","scenario":{"steps":100,"arrivals":{"rate":1000.000,"bursts":[]},"stages":[{"name":"parse","service_rate":2000.000,"capacity":100,"high_watermark":80,"low_watermark":30}]},"summary":{"arrived":5000,"finished":4900,"source":{"final_backlog":95000,"peak_backlog":95000,"pauses":{"count":50,"steps":50}},"stages":[{"name":"parse","peak_depth":100,"mean_depth":50.00,"final_depth":0,"final_in_service":100,"pauses":{"count":0,"steps":0}}]}}
