############################.############################....######
############################.############################....######

############################.############################....######
############################.############################....######

############################.############################
############################.############################

############################.############################
############################.############################

############################.##############..................######
############################.##############..................######

############################.##############..................######
############################.##############..................######
