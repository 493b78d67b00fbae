{"kiosks":[{"id":"failed","area":"north","airlines":[],"out_of_order":false,"status":"no_credential","credential":null,"renewal":null,"failed_renewals":1,"retry_at":null},{"id":"renewed","area":"north","airlines":[],"out_of_order":false,"status":"in_use","credential":{"serial":"066fde7b2a085892e2863e3b8a7f2fb5","issued_at":"2027-06-01T12:00:00.000Z","expires_at":"2027-08-30T12:00:00.000Z"},"renewal":null,"failed_renewals":0,"retry_at":null},{"id":"switching","area":"north","airlines":[],"out_of_order":false,"status":"switching","credential":{"serial":"first-switching","issued_at":"2027-04-02T12:00:00.000Z","expires_at":"2027-06-21T12:00:00.000Z"},"renewal":{"credential":{"serial":"066fde7b2a3f085d979ea859446fff49","issued_at":"2027-06-01T12:00:00.000Z","expires_at":"2027-08-19T06:00:00.000Z"},"due_by":"2027-06-01T12:05:00.053Z"},"failed_renewals":0,"retry_at":null},{"id":"withdrawn","area":"north","airlines":[],"out_of_order":false,"status":"withdrawn","credential":null,"renewal":null,"failed_renewals":0,"retry_at":null}]}
