ÇUºÔcX¡{"owners":{"vocal":"foh"},"desks":{"foh":{"gains":{"vocal":20.50},"controls":{"fader":-10.0}},"monitor":{"gains":{},"controls":{"wedge":-20}},"broadcast":{"gains":{},"controls":{"fader":-30}}}}XÕ{"owners":{"vocal":"foh","kick":"monitor"},"desks":{"foh":{"gains":{"vocal":31},"controls":{"fader":-1.50,"mute":true}},"monitor":{"gains":{"kick":5},"controls":{}},"broadcast":{"gains":{},"controls":{}}}}Xø{"owners":{"vocal":"foh"},"desks":{"foh":{"gains":{"vocal":28},"controls":{"fader":3}},"monitor":{"gains":{},"controls":{"wedge":-7.0}},"broadcast":{"gains":{},"controls":{"eq":[100,0.70]}}}}‡À©ô•