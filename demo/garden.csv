season,rain,sprinkler,lawn,shoes,day
winter,no,on,wet,clean,weekday
winter,yes,off,wet,muddy,weekday
summer,no,off,dry,clean,weekday
summer,no,on,dry,muddy,weekend
summer,no,on,wet,muddy,weekend
summer,yes,off,wet,muddy,weekend
summer,no,off,dry,clean,weekend
winter,yes,off,wet,muddy,weekday
summer,yes,on,wet,muddy,weekday
winter,yes,on,wet,muddy,weekday
summer,no,off,dry,muddy,weekday
winter,yes,on,wet,clean,weekday
summer,no,off,dry,muddy,weekend
winter,yes,off,wet,muddy,weekday
winter,yes,off,wet,muddy,weekday
summer,no,on,wet,muddy,weekend
winter,yes,off,wet,clean,weekend
winter,no,on,wet,muddy,weekday
summer,no,on,wet,muddy,weekday
summer,no,on,wet,muddy,weekday
winter,no,off,dry,clean,weekend
summer,no,off,dry,clean,weekday
winter,yes,on,wet,muddy,weekday
summer,no,off,dry,clean,weekday
summer,no,off,dry,clean,weekday
summer,no,on,wet,muddy,weekday
winter,yes,off,dry,clean,weekday
winter,yes,on,wet,muddy,weekend
summer,no,on,dry,clean,weekend
summer,no,on,wet,muddy,weekend
winter,yes,off,wet,muddy,weekday
winter,yes,off,wet,clean,weekday
summer,no,off,dry,clean,weekday
summer,no,off,dry,clean,weekday
winter,yes,off,dry,clean,weekday
summer,no,on,wet,muddy,weekday
summer,no,off,dry,clean,weekend
summer,no,off,dry,clean,weekday
winter,no,on,wet,clean,weekday
winter,yes,off,wet,muddy,weekday
summer,no,off,dry,clean,weekend
winter,no,on,wet,muddy,weekday
summer,no,off,dry,clean,weekend
summer,yes,on,wet,clean,weekday
winter,yes,off,wet,muddy,weekday
winter,no,off,dry,clean,weekday
summer,no,off,dry,clean,weekday
summer,yes,off,wet,muddy,weekend
winter,no,on,wet,muddy,weekday
summer,no,off,dry,clean,weekday
winter,yes,off,wet,muddy,weekday
winter,yes,off,wet,muddy,weekday
winter,no,off,dry,clean,weekday
summer,no,on,wet,muddy,weekday
winter,no,off,dry,clean,weekend
winter,yes,off,dry,clean,weekday
winter,no,on,wet,muddy,weekend
winter,no,off,dry,clean,weekday
winter,yes,off,wet,muddy,weekday
winter,yes,on,dry,clean,weekday
summer,no,on,wet,muddy,weekday
winter,no,off,dry,clean,weekday
winter,no,on,wet,muddy,weekday
summer,no,on,wet,muddy,weekday
summer,yes,off,wet,muddy,weekday
winter,no,on,wet,muddy,weekday
summer,no,on,wet,clean,weekend
winter,yes,on,wet,muddy,weekday
winter,no,off,wet,muddy,weekday
summer,no,on,wet,muddy,weekend
winter,no,off,dry,clean,weekday
summer,no,on,wet,muddy,weekend
summer,no,on,wet,muddy,weekday
winter,yes,on,wet,muddy,weekday
winter,yes,off,wet,muddy,weekday
winter,yes,on,wet,clean,weekday
summer,yes,off,wet,muddy,weekday
winter,yes,on,wet,muddy,weekend
summer,yes,off,wet,muddy,weekday
summer,no,off,dry,clean,weekend
summer,no,off,dry,clean,weekday
winter,yes,off,wet,muddy,weekend
winter,no,off,dry,clean,weekday
summer,no,off,dry,clean,weekend
summer,yes,on,wet,clean,weekday
winter,yes,off,wet,muddy,weekday
winter,yes,off,wet,muddy,weekday
summer,no,on,wet,muddy,weekday
winter,yes,off,wet,muddy,weekday
winter,no,on,wet,muddy,weekday
summer,yes,on,wet,muddy,weekday
summer,yes,on,wet,muddy,weekend
summer,no,on,wet,muddy,weekday
summer,no,off,dry,clean,weekday
summer,no,on,wet,clean,weekday
winter,yes,off,wet,muddy,weekday
winter,no,on,wet,muddy,weekday
winter,yes,off,wet,muddy,weekday
winter,no,off,dry,clean,weekday
winter,yes,on,wet,muddy,weekday
summer,no,on,wet,muddy,weekday
winter,yes,on,wet,muddy,weekday
winter,no,on,wet,muddy,weekend
summer,no,on,wet,muddy,weekday
winter,no,off,dry,clean,weekday
summer,no,on,wet,muddy,weekend
summer,no,on,wet,clean,weekday
summer,no,on,wet,muddy,weekend
winter,yes,on,wet,muddy,weekday
summer,no,on,wet,clean,weekday
summer,no,on,wet,muddy,weekday
summer,no,on,wet,muddy,weekday
winter,no,on,wet,clean,weekday
winter,no,on,wet,clean,weekday
winter,yes,on,wet,muddy,weekend
summer,yes,off,wet,muddy,weekday
winter,no,off,wet,muddy,weekend
winter,no,off,dry,clean,weekend
winter,no,on,wet,muddy,weekday
summer,no,off,dry,clean,weekday
summer,no,on,wet,muddy,weekday
winter,no,off,dry,clean,weekend
summer,yes,on,dry,clean,weekday
summer,no,on,wet,clean,weekday
winter,yes,off,wet,muddy,weekday
summer,no,off,dry,muddy,weekday
winter,yes,on,wet,muddy,weekday
summer,no,off,dry,clean,weekday
winter,no,off,dry,clean,weekday
summer,no,on,wet,muddy,weekday
winter,yes,off,wet,clean,weekday
summer,no,on,wet,muddy,weekday
summer,no,on,wet,muddy,weekday
summer,no,off,dry,clean,weekday
winter,yes,off,wet,muddy,weekday
winter,yes,on,wet,muddy,weekday
summer,no,off,dry,clean,weekday
summer,no,on,wet,muddy,weekday
winter,no,off,dry,clean,weekend
winter,yes,on,wet,clean,weekday
summer,no,off,dry,clean,weekday
summer,no,off,dry,clean,weekday
summer,yes,on,wet,clean,weekend
winter,no,off,dry,clean,weekday
summer,yes,off,wet,muddy,weekday
summer,no,on,wet,clean,weekday
summer,no,on,wet,muddy,weekday
winter,yes,off,wet,muddy,weekday
summer,no,off,dry,clean,weekday
summer,yes,off,wet,muddy,weekday
summer,no,on,wet,muddy,weekday
winter,yes,on,wet,muddy,weekday
summer,no,on,dry,clean,weekday
summer,no,off,dry,clean,weekend
summer,no,off,wet,muddy,weekday
summer,no,off,dry,clean,weekday
summer,no,on,wet,clean,weekday
winter,yes,on,wet,muddy,weekday
summer,no,off,dry,muddy,weekday
winter,no,on,wet,muddy,weekend
winter,yes,on,wet,muddy,weekday
summer,no,on,wet,muddy,weekday
winter,no,off,dry,clean,weekday
winter,yes,off,dry,clean,weekday
winter,no,on,wet,clean,weekday
summer,no,off,dry,clean,weekday
summer,yes,off,wet,clean,weekday
winter,no,on,wet,muddy,weekday
summer,yes,off,wet,clean,weekday
winter,yes,off,dry,clean,weekday
winter,yes,off,wet,clean,weekend
summer,no,off,dry,clean,weekday
summer,yes,off,wet,muddy,weekday
summer,no,off,dry,clean,weekend
summer,no,on,wet,muddy,weekend
winter,yes,on,wet,muddy,weekday
winter,yes,on,wet,clean,weekday
summer,no,off,dry,clean,weekend
winter,yes,on,wet,muddy,weekend
winter,yes,off,wet,muddy,weekend
winter,no,off,dry,clean,weekday
summer,yes,on,wet,muddy,weekday
summer,yes,off,wet,clean,weekend
summer,no,off,dry,clean,weekday
winter,yes,off,wet,clean,weekday
winter,yes,off,wet,muddy,weekday
summer,no,on,wet,muddy,weekday
winter,no,on,wet,muddy,weekday
summer,no,on,wet,muddy,weekday
summer,no,off,dry,clean,weekday
winter,yes,on,wet,muddy,weekday
winter,yes,off,dry,clean,weekday
winter,yes,off,wet,clean,weekday
summer,no,on,wet,muddy,weekday
winter,no,on,wet,muddy,weekday
summer,yes,on,wet,muddy,weekday
winter,yes,off,wet,muddy,weekday
summer,yes,off,wet,muddy,weekday
summer,no,off,dry,clean,weekday
summer,yes,off,wet,muddy,weekday
winter,yes,off,wet,muddy,weekday
summer,yes,on,wet,muddy,weekend
summer,yes,off,dry,clean,weekday
winter,no,on,wet,muddy,weekday
winter,no,on,wet,muddy,weekday
summer,no,off,dry,clean,weekday
summer,yes,off,wet,clean,weekday
summer,no,off,dry,clean,weekday
winter,yes,off,wet,muddy,weekday
summer,no,off,dry,clean,weekday
winter,yes,on,wet,muddy,weekend
winter,yes,off,wet,muddy,weekend
summer,no,on,wet,muddy,weekday
summer,yes,on,wet,clean,weekday
summer,no,on,wet,muddy,weekday
summer,no,on,wet,muddy,weekend
summer,no,off,dry,clean,weekday
summer,no,on,dry,clean,weekend
summer,no,off,dry,clean,weekday
summer,no,on,wet,muddy,weekday
summer,no,on,wet,clean,weekday
winter,no,off,wet,muddy,weekday
summer,no,off,dry,clean,weekend
summer,no,on,wet,muddy,weekday
summer,yes,off,wet,clean,weekday
winter,yes,off,wet,muddy,weekday
winter,no,off,dry,clean,weekend
summer,no,off,dry,clean,weekday
winter,yes,off,wet,muddy,weekday
summer,no,on,wet,muddy,weekday
winter,no,off,dry,clean,weekday
summer,no,on,wet,clean,weekend
winter,yes,off,wet,muddy,weekday
winter,yes,off,wet,muddy,weekday
summer,no,off,dry,clean,weekday
summer,no,off,dry,clean,weekday
summer,no,on,wet,clean,weekend
winter,no,off,dry,clean,weekday
winter,yes,on,wet,muddy,weekend
winter,no,off,dry,clean,weekday
winter,yes,off,wet,clean,weekday
winter,no,off,dry,clean,weekend
summer,no,off,dry,clean,weekend
summer,no,on,wet,muddy,weekday
winter,no,off,wet,clean,weekday
summer,no,on,wet,clean,weekday
summer,no,on,wet,clean,weekday
winter,yes,off,wet,muddy,weekday
summer,no,off,dry,clean,weekday
summer,no,on,wet,clean,weekend
winter,yes,on,wet,muddy,weekday
winter,no,off,dry,clean,weekday
summer,no,off,dry,clean,weekend
winter,yes,on,wet,muddy,weekend
summer,no,off,dry,clean,weekday
winter,yes,on,wet,muddy,weekend
winter,yes,off,wet,muddy,weekday
winter,no,off,dry,clean,weekday
summer,no,on,wet,muddy,weekday
winter,yes,on,wet,muddy,weekday
winter,no,on,wet,muddy,weekday
summer,no,on,wet,muddy,weekday
summer,no,on,wet,clean,weekday
winter,no,on,wet,muddy,weekend
summer,no,off,dry,clean,weekday
winter,no,off,dry,clean,weekday
summer,no,on,wet,muddy,weekday
winter,yes,on,wet,muddy,weekday
summer,no,on,wet,muddy,weekday
winter,yes,off,dry,muddy,weekend
winter,yes,on,wet,muddy,weekday
summer,no,off,dry,muddy,weekend
winter,yes,on,wet,muddy,weekday
summer,no,on,wet,muddy,weekday
winter,yes,off,wet,clean,weekend
winter,no,off,dry,clean,weekday
winter,yes,off,wet,clean,weekday
winter,yes,on,wet,muddy,weekday
winter,yes,off,wet,clean,weekday
winter,yes,off,wet,muddy,weekend
summer,no,off,dry,clean,weekday
summer,no,off,dry,clean,weekday
winter,no,on,wet,muddy,weekend
winter,yes,on,wet,muddy,weekday
summer,no,off,dry,clean,weekday
winter,yes,on,wet,muddy,weekend
summer,no,off,dry,clean,weekday
summer,no,off,wet,muddy,weekend
summer,no,on,wet,muddy,weekday
summer,no,off,dry,clean,weekend
summer,no,on,wet,muddy,weekday
winter,no,on,wet,muddy,weekend
summer,no,on,wet,clean,weekend
winter,yes,on,dry,clean,weekday
summer,yes,off,wet,muddy,weekend
winter,yes,off,wet,muddy,weekend
winter,yes,on,dry,clean,weekend
winter,no,off,wet,muddy,weekend
winter,yes,off,wet,muddy,weekday
summer,no,on,wet,muddy,weekday
summer,no,off,dry,muddy,weekend
summer,no,off,dry,clean,weekend
winter,yes,on,wet,clean,weekday
summer,no,on,wet,muddy,weekday
summer,no,off,dry,clean,weekend
summer,no,off,dry,clean,weekday
winter,yes,off,wet,muddy,weekday
winter,yes,off,wet,muddy,weekday
summer,yes,off,wet,muddy,weekend
winter,no,on,wet,muddy,weekday
summer,yes,on,wet,muddy,weekday
summer,no,off,dry,clean,weekend
summer,no,on,wet,muddy,weekday
summer,yes,off,wet,muddy,weekend
summer,no,off,dry,clean,weekday
winter,yes,on,wet,clean,weekday
winter,yes,off,wet,muddy,weekend
summer,no,off,dry,muddy,weekday
summer,no,on,wet,muddy,weekend
winter,yes,on,wet,clean,weekend
winter,yes,off,wet,muddy,weekday
winter,yes,on,wet,muddy,weekend
summer,no,off,dry,clean,weekend
summer,no,off,dry,clean,weekday
summer,no,off,dry,clean,weekday
summer,no,on,wet,muddy,weekend
winter,yes,on,wet,muddy,weekday
summer,no,on,wet,muddy,weekday
winter,yes,on,wet,muddy,weekday
winter,yes,off,wet,muddy,weekend
summer,no,off,dry,clean,weekday
winter,no,off,dry,clean,weekday
winter,no,on,wet,muddy,weekend
summer,no,off,dry,clean,weekend
winter,yes,off,wet,muddy,weekday
summer,yes,on,wet,muddy,weekday
summer,no,off,dry,clean,weekday
summer,yes,off,wet,muddy,weekday
summer,yes,off,wet,clean,weekday
winter,yes,off,wet,muddy,weekday
winter,no,off,dry,clean,weekday
winter,yes,off,wet,clean,weekday
winter,no,on,wet,muddy,weekend
winter,no,off,dry,clean,weekday
summer,no,off,dry,clean,weekday
summer,yes,off,wet,muddy,weekday
winter,yes,off,wet,muddy,weekend
summer,no,off,dry,clean,weekday
winter,yes,off,wet,muddy,weekday
winter,yes,off,wet,muddy,weekday
summer,no,on,wet,muddy,weekday
winter,yes,off,dry,clean,weekday
summer,no,off,dry,clean,weekday
winter,no,off,dry,clean,weekday
winter,no,on,wet,clean,weekday
summer,no,off,wet,muddy,weekday
summer,no,on,wet,muddy,weekday
winter,no,off,dry,clean,weekday
summer,no,off,dry,clean,weekend
summer,no,on,wet,muddy,weekday
winter,yes,on,wet,muddy,weekday
winter,yes,off,dry,clean,weekday
summer,no,off,dry,clean,weekend
summer,no,on,wet,muddy,weekday
winter,yes,off,wet,muddy,weekday
winter,yes,on,wet,muddy,weekday
winter,no,on,wet,muddy,weekday
winter,yes,off,wet,clean,weekday
summer,no,on,wet,clean,weekday
summer,no,off,dry,clean,weekday
summer,no,off,dry,clean,weekend
winter,yes,on,wet,muddy,weekend
summer,no,off,dry,clean,weekend
summer,no,on,wet,muddy,weekday
winter,yes,off,wet,clean,weekday
summer,no,off,dry,clean,weekday
winter,yes,off,wet,muddy,weekend
winter,yes,on,wet,clean,weekday
winter,yes,on,wet,muddy,weekend
summer,no,on,wet,clean,weekday
summer,yes,off,wet,clean,weekend
winter,yes,off,wet,muddy,weekend
winter,yes,on,wet,muddy,weekday
summer,no,on,wet,muddy,weekday
summer,no,off,dry,clean,weekday
winter,no,off,dry,clean,weekday
summer,no,off,dry,clean,weekend
winter,no,off,dry,clean,weekday
winter,no,on,wet,muddy,weekday
summer,no,off,dry,muddy,weekday
summer,no,on,wet,muddy,weekday
winter,no,off,dry,clean,weekday
winter,no,off,dry,clean,weekday
winter,yes,on,wet,muddy,weekday
summer,yes,off,wet,muddy,weekday
summer,no,off,dry,clean,weekday
winter,yes,on,wet,clean,weekday
summer,no,off,dry,muddy,weekday
summer,no,off,dry,muddy,weekday
summer,no,off,dry,clean,weekday
