H KITMAN1 S-102        OSLO             
K 00001 00001015 L67215 20280930 ive    
K 00002 00001016 L67215 20280930 ive    
K 00003 00001019 L67215 20280930 ive    
K 00004 00001022 L67215 20280930 ive    
K 00005 00001023 L67215 20280930 ive    
K 00006 00001013 L98387 20280331 cebo   
K 00007 00001014 L98387 20280331 cebo   
K 00008 00001017 L98387 20280331 cebo   
K 00009 00001018 L98387 20280331 cebo   
K 00010 00001020 L98387 20280331 cebo   
K 00011 00001021 L98387 20280331 cebo   
K 00012 00001024 L98387 20280331 cebo   
T 00012 0000027269                      
